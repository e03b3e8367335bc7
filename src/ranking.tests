// With so few totals and times, most lists have ties.
type Few = Int where 0 <= it <= 2

test "places are what an organizer would write down a sorted list" (drawn: List<(Few, Few)>) {
  var finishes = List<Finish>()
  for i, (total, seconds) in drawn {
    finishes.push(Finish {
      team_id: "{i}",
      number: i + 1,
      entry: Entry { name: "Team {drawn.size - i}" },
      score: Score { points: i, bonus: 0, late_minutes: 0, penalty: 0, total },
      time_taken: Duration.from_seconds(seconds),
    })
  }

  var expected = List<Standing>()
  for i, finish in finishes.sorted_by(it => (-it.score.total, it.time_taken, it.entry.name[..])) {
    level = expected.first_where(above => {
      above.finish.score.total == finish.score.total
        and above.finish.time_taken == finish.time_taken
    })

    place = level?.place else (i + 1)
    expected.push(Standing { place, finish })
  }

  expect rank(finishes) == expected
}
