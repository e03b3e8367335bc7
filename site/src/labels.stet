// A screen names a team by its Label. Four of the server's replies have a number and a whole entry
// in its place, and an open tab goes on reading those after a deploy. The page can't call the
// server's methods, so each gets its `label` here.
import ../../share/entrant { Label }
import ../../src/desk { Timing }
import ../../src/ranking { Finish }
import ../../src/sheets { Breakdown }
import ../../src/teams { OwnTeam }

pub trait Labeled { label(self) -> Label }

pub Timing is Labeled {
  fn label(self) -> Label { Label(@number, @entry) }
}

pub OwnTeam is Labeled {
  fn label(self) -> Label { Label(@number, @entry) }
}

pub Finish is Labeled {
  fn label(self) -> Label { Label(@number, @entry) }
}

pub Breakdown is Labeled {
  fn label(self) -> Label { Label(@number, @entry) }
}
