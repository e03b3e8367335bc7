import ./announcement { Points }
import ./course { Checkpoint }

const one_hour = Terms { time_limit: 60, penalty: 3 }

fn checkpoint(number: CheckpointNumber, valley_id: Str, points: Points) -> Checkpoint {
  Checkpoint { number, valley_id, name: "Cairn", clue: "", points }
}

fn small_course() -> Course {
  Course {
    valleys: [
      Valley { id: "east", name: "East", bonus: 25 },
      Valley { id: "west", name: "West", bonus: 7 },
      Valley { id: "bare", name: "Bare", bonus: 500 },
    ],
    checkpoints: [checkpoint(1, "east", 10), checkpoint(3, "west", 40), checkpoint(2, "east", 20)],
  }
}

fn total(counted: [CheckpointNumber], time_taken: Duration) -> Int {
  score(small_course(), one_hour, counted, time_taken).total
}

test "any part of a late minute counts as a whole one" {
  times = [0s, 60m, 60m + 1us, 60m + 1s, 61m, 61m + 1s]
  expect times.map(time_taken => minutes_late(one_hour, time_taken)) == [0, 0, 1, 1, 1, 2]
}

test "a bonus takes the whole valley, and an empty valley has none" {
  expect total([], 1h) == 0 and total([1], 1h) == 10 and total([2, 1], 1h) == 55
  expect best_total(small_course()) == 102 and best_total(Course {}) == 0
}

test "a checkpoint scores once, and one that isn't on the course doesn't" {
  expect total([1, 1, 1, 9], 1h) == 10
}

test "lateness is taken from the points and the bonuses, down to zero" {
  expect score(small_course(), one_hour, [1, 2], 64m + 1s)
    == Score { points: 30, bonus: 25, late_minutes: 5, penalty: 15, total: 40 }
  expect total([1, 2], each(79m, 100_000h)) == 0
}

test "the total is what a marshal would count by hand" (has: (Bool, Bool, Bool), seconds: u16) {
  var counted = List<CheckpointNumber>(), expected = 0
  if has.0 {
    counted.push(1)
    expected += 10
  }

  if has.1 {
    counted.push(2)
    expected += if has.0 { 45 } else { 20 }
  }

  if has.2 {
    counted.push(3)
    expected += 47
  }

  for _ in 3600..Int(seconds) by 60 { expected = max(0, expected - 3) }

  expect total(counted, Duration.from_seconds(seconds)) == expected
}
