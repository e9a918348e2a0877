// Until toots are due, nothing tells living cells from dead but a look inside or the spare queen's
// fate. This proves it, by giving one day to two colonies that differ in nothing else. They end as
// alike as they began, so it holds day after day. The page never calls it.
part of night

import ../colony { Care }
import ../sound { Layer, Roar, Sound }

pub fn cells_keep_their_secret(
  morning: Colony,
  twin: Colony,
  cares: [Care],
  tomorrow: Weather,
  rules: Rules,
) -> ProofOnly<Bool> {
  proved require are_twins(morning, twin) and not morning.has_cage and not cares.has(:give_queen)
  claim result

  var one = copy morning
  var other = copy twin
  for care in cares {
    invariant are_twins(one, other) and not one.has_cage

    one.receive(care)
    other.receive(care)

    // Both colonies need the same jobs done, so their workers stay the same.
    prove identical(one.workers, other.workers)
  }

  outcome = pass(edit one, morning, tomorrow, rules)
  other_outcome = pass(edit other, twin, tomorrow, rules)
  proof_only(
    outcome == other_outcome and (are_twins(one, other) or one.succession is :emergency_cells(_, 5))
  )
}

// The two differ at most in whether their cells are alive, and those are too young to toot.
pub spec fn are_twins(one: Colony, other: Colony) -> Bool {
  identical(one, Colony { ..other, succession: one.succession })
    and match (one.succession, other.succession) {
      (:emergency_cells(_, age), :emergency_cells(_, other_age)) => age == other_age and age < 5
      else => one.succession == other.succession
    }
}

pub proof fn twins_sound_alike(one: Colony, other: Colony) {
  require are_twins(one, other)
  claim every layer: Layer { Sound.of(one).voices(layer) == Sound.of(other).voices(layer) }
  claim Roar.of(one) == Roar.of(other)
}
