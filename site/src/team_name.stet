// A team's number and its name. Each is a box of its own, so no mark in a name can reverse the text
// beyond it, or be drawn over a number.
pub view TeamName(number: Size, name: Str) {
  <span class="team-name">
    <span class="team-number">"Team {number}"</span>" "<bdi>{name}</bdi>
  </span>
}
