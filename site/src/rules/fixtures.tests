// Seasons to test with, and ways to count their bees. The page tests use these too.
import random

import ./colony { Colony }
import ./jobs { Job }
import ./rulebook { Rules }
import ./season { Deed, Move, Name, Season }
import ./weather { season_days }

// Left alone in this season, Alder starts hungry and first starves on day 5. Bramble is crowded on
// day 6, rears queens from day 7, pipes from day 9 and swarms on day 10. Clover is queenless on
// days 3 to 8, with living cells, and Alder from day 14, with dead ones.
pub const usual_seed: u32 = 5

// The tests count days from 1, as the page does, so the harvest comes on this one.
pub const harvest_day = 25

pub fn nights(count: Int) -> List<Move> { List.filled(count, Move.end_day) }

// The moves that take a season to that day, with each deed on its own day. That day isn't ended.
pub fn moves_until(last_day: Int, deeds: [(Int, Name, Deed)]) -> List<Move> {
  var moves = List<Move>()
  for today in 1..=last_day {
    for (day, name, deed) in deeds {
      if day == today { moves.push(:tend(name, deed)) }
    }

    if today < last_day { moves.push(:end_day) }
  }

  moves
}

// The season that those moves lead to.
pub fn season_on(
  day: Int,
  seed: u32 = usual_seed,
  rules: Rules = rulebook.newest,
  deeds: [(Int, Name, Deed)] = [],
) -> Season {
  var now = Season(seed, rules)
  for move in moves_until(day, deeds) { now.play(move) }
  now
}

// Up to five deeds a day, at any hive. About one in seven is a look inside.
pub fn restless_season(seed: u32, rules: Rules = rulebook.newest) -> List<Move> {
  deeds = Deed.all.filter(deed => deed != :give_queen or rules.has_losses())
  var rng = random.new(seed)
  var moves = List<Move>()
  for _ in 0..season_days {
    for _ in 0..rng.below(6) {
      moves.push(:tend(Name.all[rng.below(Name.all.size)], deeds[rng.below(deeds.size)]))
    }

    moves.push(:end_day)
  }

  moves
}

// The claims count these by `colony.newborn`. The tests keep a count of their own, so that one slip
// can't fool both.
pub fn newborn(bees: Colony) -> Int { bees.workers.count(worker => worker.age == 0) }

pub fn roll_call(bees: Colony) -> Text {
  Job.all.filter(job => bees.count(job) > 0).map(job => "{bees.count(job)} {job.name}").join(", ")
}
