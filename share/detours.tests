import ./course { Checkpoint, Valley }

type Few = Int where 0 <= it <= 2
type Small = Int where 1 <= it <= 40
type Seconds = Int where 0 <= it <= 5_400

data Stop { valley: Few, points: Small, is_found: Bool }
type Stops = List<Stop> where 1 <= it.size <= 6

const bonuses = [0, 7, 25]

fn course_of(stops: [Stop]) -> Course {
  var course = Course {}
  for i, bonus in bonuses {
    course.valleys.push(Valley { id: "{i}", name: "Dale", bonus })
  }

  for i, Stop { valley, points, .. } in stops {
    course.checkpoints.push(Checkpoint {
      number: i + 1,
      valley_id: "{valley}",
      name: "Cairn",
      clue: "",
      points,
    })
  }

  course
}

// What was earned and what was lost, counted as a marshal would, with none of the app's code.
fn by_hand(stops: [Stop], terms: Terms, seconds: Int) -> (Int, Int) {
  var earned = 0, lost = 0
  for stop in stops {
    if stop.is_found { earned += stop.points }
  }

  for valley, bonus in bonuses {
    set = stops.filter(stop => stop.valley == valley)
    if set.size > 0 and set.all(stop => stop.is_found) { earned += bonus }
  }

  for _ in terms.time_limit * 60..seconds by 60 { lost += terms.penalty }
  (earned, lost)
}

test "the verdict is what two days that are counted by hand would give" (
  stops: Stops,
  last: u8,
  time_limit: Small,
  penalty: Few,
  seconds: Seconds,
  minutes: Small,
  credit: Small?,
) {
  (at, terms) = (Int(last) % stops.size, Terms { time_limit, penalty: penalty + 1 })
  var found = List<CheckpointNumber>(), fewer = copy stops
  for i, stop in stops {
    if stop.is_found { found.push(i + 1) }
  }

  fewer[at].is_found = false
  seconds_taken = seconds - (credit else 0) * 60
  (earned, lost) = by_hand(stops, terms, seconds_taken)
  (earned_anyway, lost_anyway) = by_hand(fewer, terms, seconds_taken - minutes * 60)
  (walked, skipped) = (max(0, earned - lost), max(0, earned_anyway - lost_anyway))

  rulings: List<Decision> = if credit is some(credited) { [:credit(credited)] } else { [] }
  weighed = weigh(
    Detour { number: at + 1, minutes },
    course_of(stops),
    terms,
    found,
    Duration.from_seconds(seconds),
    rulings,
  )
  expect (weighed is none) == (minutes * 60 > seconds)
  verdict = weighed else return
  expect (verdict.walked.total, verdict.skipped.total) == (walked, skipped)
  expect (verdict.earned, verdict.lost) == (earned - earned_anyway, lost - lost_anyway)
  if walked > skipped {
    expect (verdict.payoff, verdict.gain) == (:paid_off, walked - skipped)
  } else if walked < skipped {
    expect (verdict.payoff, verdict.gain) == (:cost_points, walked - skipped)
  } else {
    expect (verdict.payoff, verdict.gain) == (:no_difference, 0)
  }
}

test "a detour may take the whole day and no more, and is only blamed for the late minutes" {
  course = course_of([Stop { valley: 1, points: 10, is_found: true }])
  (terms, detour) = (Terms { time_limit: 60, penalty: 3 }, Detour { number: 1, minutes: 62 })
  verdict = weigh(detour, course, terms, [1], 62m, []) else never
  expect (verdict.payoff, verdict.gain, verdict.earned, verdict.lost) == (:paid_off, 11, 17, 6)
  expect weigh(detour, course, terms, [1], 62m - 1s, []) is none
}
