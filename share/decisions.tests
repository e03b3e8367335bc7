import ./announcement { Terms }
import ./course { Checkpoint, Valley }
import ./scoring

type Few = Int where 0 <= it <= 2
type Small = Int where 1 <= it <= 40
type Seconds = Int where 0 <= it <= 5_400

data Stop { valley: Few, points: Small, is_found: Bool, is_allowed: Bool, is_void: Bool }
type Stops = List<Stop> where it.size <= 6
type Credits = List<Small> where it.size <= 4

const bonuses = [3, 7, 25]
const terms = Terms { time_limit: 20, penalty: 2 }

// The total and the seconds taken, as an organizer would count them with none of the app's code.
fn by_hand(stops: [Stop], credits: [Small], seconds_out: Int) -> (Int, Int) {
  var total = 0, seconds = seconds_out
  standing = stops.filter(stop => not stop.is_void)
  for stop in standing {
    if stop.is_found or stop.is_allowed { total += stop.points }
  }

  for valley, bonus in bonuses {
    set = standing.filter(stop => stop.valley == valley)
    if set.size > 0 and set.all(stop => stop.is_found or stop.is_allowed) { total += bonus }
  }

  for minutes in credits { seconds = max(0, seconds - minutes * 60) }
  for _ in 1_200..seconds by 60 { total = max(0, total - 2) }
  (total, seconds)
}

test "a day with rulings scores what an organizer would count by hand" (
  stops: Stops,
  credits: Credits,
  seconds_out: Seconds,
) {
  var course = Course {}, found = List<CheckpointNumber>(), in_force = List<Decision>()
  for i, bonus in bonuses {
    course.valleys.push(Valley { id: "{i}", name: "Dale", bonus })
  }

  for i, Stop { valley, points, is_found, is_allowed, is_void } in stops {
    number = CheckpointNumber.of(i + 1) else never
    cairn = Checkpoint { number, valley_id: "{valley}", name: "Cairn", clue: "", points }
    course.checkpoints.push(cairn)
    if is_found { found.push(number) }
    if is_allowed { in_force.push(:allow(number)) }
    if is_void { in_force.push(:void(number)) }
  }

  for minutes in credits { in_force.push(:credit(minutes)) }

  left = course_left(course, voided(in_force))
  taken = time_taken(Duration.from_seconds(seconds_out), in_force)
  total = scoring.score(left, terms, counted(left, found, in_force), taken).total
  expect (total, taken.seconds()) == by_hand(stops, credits, seconds_out)

  everything = stops.map(stop => Stop { ..stop, is_found: true })
  expect scoring.best_total(left) == by_hand(everything, [], 0).0
}
