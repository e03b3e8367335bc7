// How the rulings in force are shown, which is always without their reasons.
import ../../share/decisions { Decision }
import ./wording

pub view VoidBadge() { <span class="badge warning void">"Void"</span> }

pub view TeamRulings(rulings: List<Decision>) {
  if rulings.has(:disqualify) {
    <p class="alert danger in-force">"This team is disqualified, so it gets no place."</p>
  }

  others = rulings.filter(it => it is not :disqualify).map(it => wording.ruling(it))

  if not others.is_empty() {
    <p class="alert in-force">"Rulings on this team: {others.join(". ")}."</p>
  }
}
