// A course, as every team may see it. The checkpoints' words are kept apart, on the server.
import ./announcement { Name, Points }

pub type Bonus = Int where 0 <= it <= 1_000, "Enter from 0 to 1,000 points."
pub type Clue = Text where it.char_count() <= 200, "Keep the clue to 200 characters."

// A sign has room for three digits.
pub type CheckpointNumber = Int where 1 <= it <= 999

pub data Valley { key id: Text, name: Name, bonus: Bonus }

pub data Checkpoint {
  key number: CheckpointNumber,
  valley_id: Text,
  name: Name,
  clue: Clue,
  points: Points,
}

pub data Course { valleys: List<Valley> = [], checkpoints: List<Checkpoint> = [] }

pub fn Course.checkpoints_in(self, valley: Valley) -> List<Checkpoint> {
  @checkpoints.filter(checkpoint => checkpoint.valley_id == valley.id)
}

pub fn Course.has_checkpoint(self, number: Int) -> Bool {
  @checkpoints.any(checkpoint => checkpoint.number == number)
}
