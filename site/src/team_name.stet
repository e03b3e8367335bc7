// A team's number and its name. Each is a box of its own, so no mark in a name can reverse the text
// beyond it, or be drawn over a number.
import ../../share/entrant { Label }

pub view TeamName(team: Label) {
  <span class="team-name">
    <span class="team-number">"Team {team.number}"</span>" "<bdi>{team.name}</bdi>
  </span>
}
