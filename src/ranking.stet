// Putting the teams that have finished in their places, and the proof that those are right.
import time
import ../share/entrant { Entry }
import ../share/scoring { Score }

pub data Finish {
  team_id: Text,
  number: Size,
  entry: Entry,
  score: Score,
  time_taken: time.Seconds,
}

pub data Standing { place: Int, finish: Finish }

// Teams that are level share a place, and the next place is then skipped.
pub fn rank(finishes: [Finish]) -> List<Standing> {
  claim is_permutation(result.map(standing => standing.finish), finishes)
  claim are_ranked(result)

  standings = finishes
    .map(finish => Standing { place: 1 + finishes.count(other => beats(other, finish)), finish })
    .sorted_by(standing => (standing.place, standing.finish.entry.name[..]))
  prove every it in standings { it.place == 1 + count_ahead(finishes, it.finish) }
  prove every it in standings { finishes.has(it.finish) }
  prove every it in standings {
    standings.count(other => is_ahead(other.finish, it.finish)) == count_ahead(finishes, it.finish)
  } by {
    counts_finishes(standings, finishes, it.finish)
  }

  prove every a in standings {
    every b in standings { (a.place < b.place) == is_ahead(a.finish, b.finish) }
  } by {
    fewer_are_ahead(finishes, a.finish, b.finish)
    fewer_are_ahead(finishes, b.finish, a.finish)
  }

  standings
}

fn beats(a: Finish, b: Finish) -> Bool {
  a.score.total > b.score.total or (a.score.total == b.score.total and a.time_taken < b.time_taken)
}

// ## The rule for places

// The list is in order of place, and a team's place is one more than the number ahead of it. So
// nobody has a better place than a team that they aren't ahead of, and level teams share one.
pub spec fn are_ranked(standings: [Standing]) -> Bool {
  (every i in 1..standings.size { standings[i - 1].place <= standings[i].place })
    and (every it in standings {
      it.place == 1 + standings.count(other => is_ahead(other.finish, it.finish))
    })
    and (every a in standings {
      every b in standings { (a.place < b.place) == is_ahead(a.finish, b.finish) }
    })
}

// This doesn't call `beats`, or a slip there would change the rule along with the code.
spec fn is_ahead(a: Finish, b: Finish) -> Bool {
  if a.score.total == b.score.total { return a.time_taken < b.time_taken }
  a.score.total > b.score.total
}

spec fn count_ahead(finishes: [Finish], finish: Finish) -> Int {
  finishes.count(other => is_ahead(other, finish))
}

proof fn counts_finishes(standings: [Standing], finishes: [Finish], finish: Finish) {
  require is_permutation(standings.map(it => it.finish), finishes)
  claim standings.count(it => is_ahead(it.finish, finish)) == count_ahead(finishes, finish)

  prove count_ahead(standings.map(it => it.finish), finish) == count_ahead(finishes, finish)
}

// Whoever is ahead of `a` is ahead of `b` too, and so is `a` itself.
proof fn fewer_are_ahead(finishes: [Finish], a: Finish, b: Finish) {
  claim if not is_ahead(b, a) { count_ahead(finishes, a) <= count_ahead(finishes, b) }
  claim if is_ahead(a, b) and finishes.has(a) {
    count_ahead(finishes, a) < count_ahead(finishes, b)
  }

  if finishes.size > 0 { fewer_are_ahead(finishes[1..], a, b) }
}
