// The warnings are there to prevent a waste. This proves that they do, and that they give no secret
// away. The page never calls it.
part of waste

import ../night
import ../weather { Weather }

pub fn an_unasked_jar_is_eaten(now: Season, name: Name) -> ProofOnly<Bool> {
  require now.refusal(name, :feed) is none and warning(now, name, :feed) is none
  claim result

  var fed = copy now
  fed.play(:tend(name, :feed))
  proof_only(fed.hive(name).bees.stores > now.hive(name).bees.stores)
}

// The colony had no queen coming, and it wakes with one, unless it dies in the night.
pub fn an_unasked_queen_is_accepted(now: Season, name: Name, tomorrow: Weather) -> ProofOnly<Bool> {
  require now.refusal(name, :give_queen) is none and warning(now, name, :give_queen) is none
  claim result

  var given = copy now
  given.play(:tend(name, :give_queen))
  var bees = copy given.hive(name).bees
  _ = night.pass(edit bees, given.hive(name).this_morning, tomorrow, now.rules)
  proof_only(
    not has_queen_or_heir(now.hive(name).bees)
      and (colony.is_queenright(bees) or not bees.is_alive())
  )
}

// Whatever is done with no question, at whichever hive, every colony keeps its living cells.
pub fn an_unasked_deed_spares_living_cells(now: Season, name: Name, deed: Deed) -> ProofOnly<Bool> {
  require warning(now, name, deed) is none
  claim result

  var done = copy now
  done.play(:tend(name, deed))
  proof_only(
    Name.all.all(kept => {
      before = now.hive(kept).bees.succession
      before is not :emergency_cells(:living, _) or done.hive(kept).bees.succession == before
    })
  )
}

// Until toots are due, no warning tells living cells from dead to a keeper who hasn't looked.
pub proof fn warnings_keep_the_secret(one: Season, other: Season, name: Name, deed: Deed) {
  require night.are_twins(one.hive(name).bees, other.hive(name).bees)
  require not has_looked(one, name) and not has_looked(other, name)
  claim warning(one, name, deed) == warning(other, name, deed)
}
