// A season's save.
import json { Json }

import ./rulebook { Rules }
import ./season { Move, Season }

part proofs/restarting

// All that has to be saved, since the same moves always lead to the same season. Other modules
// can neither choose a diary's rules nor change them.
pub type Diary {
  pub readonly seed: u32,
  // The earliest saves name no rules.
  pub readonly rules: Rules = :first,
  pub moves: List<Move> = [],
  // How many seasons came before it, which tells a second try at a season from the first.
  restarts: Int = 0,
}

pub Diary is Json

pub fn Diary.new(seed: u32, take moves: List<Move> = []) -> Diary {
  claim result.rules == rulebook.newest

  Diary { seed, rules: rulebook.newest, moves }
}

pub fn Diary.start_over(edit self, seed: u32) {
  claim @seed == seed and @rules == rulebook.newest and @moves.is_empty()

  self = Diary { ..Diary(seed), restarts: @restarts + 1 }
}

// Whether this diary goes on from the earlier one.
pub fn Diary.is_same_season_as(self, earlier: Diary) -> Bool {
  known = earlier.moves.size
  (@seed, @rules, @restarts) == (earlier.seed, earlier.rules, earlier.restarts)
    and known <= @moves.size
    and @moves[..known] == earlier.moves[..]
}

// The same, with no night between them.
pub fn Diary.is_same_day_as(self, earlier: Diary) -> Bool {
  @is_same_season_as(earlier) and not @moves[earlier.moves.size..].has(:end_day)
}

pub fn Diary.replay(self) -> Season {
  claim result.rules == @rules

  var season = Season(@seed, @rules)
  for move in @moves { season.play(move) }
  season
}
