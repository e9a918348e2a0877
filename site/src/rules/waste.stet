// When the keeper is asked before a deed, since it may throw away something that she's short of.
import ./colony { Colony }
import ./season { Deed, Name, Season }

part proofs/warnings

pub type Warning = takes_no_syrup | would_kill_her | might_kill_her | holds_next_queen

// What she's told before that deed, or none if it's done at once.
pub fn warning(now: Season, name: Name, deed: Deed) -> Warning? {
  spec asked_about = now.hive(name).bees
  spec is_secret =
    asked_about.succession is :emergency_cells(_, age) and age < 5 and not has_looked(now, name)
  spec kills = has_queen_or_heir(asked_about)

  claim (result == :takes_no_syrup)
    == (deed == :feed and asked_about.stores >= 5 * asked_about.workers.size)
  claim (result == :might_kill_her) == (deed == :give_queen and is_secret)
  claim (result == :would_kill_her) == (deed == :give_queen and kills and not is_secret)
  claim (result == :holds_next_queen)
    == (deed == :cut_cells
      and asked_about.was_opened
      and asked_about.succession is :emergency_cells(:living, _))

  bees = now.hive(name).bees
  match deed {
    :feed if not bees.takes_syrup() => :takes_no_syrup

    // Living cells and dead get the same question, or it would tell them apart without a look.
    :give_queen if bees.has_young_emergency_cells() and not has_seen_cells(now, name) =>
      :might_kill_her
    :give_queen if not bees.accepts_queen() => :would_kill_her

    // A shut hive's cells can't be cut, and a warning there would give them away.
    :cut_cells if bees.was_opened and bees.succession is :emergency_cells(:living, _) =>
      :holds_next_queen
    else => none
  }
}

// A hive builds emergency cells only once, so any that she has seen there are the ones it has.
fn has_seen_cells(now: Season, name: Name) -> Bool {
  hive = now.hive(name)
  for day, recording in hive.recordings {
    if recording.morning.succession is :emergency_cells(_, _)
        and now.visit(day, name).deeds.has(:open) {
      return true
    }
  }

  hive.bees.was_opened
}

// She has had the roof off today, or on a day when the hive had emergency cells.
spec fn has_looked(now: Season, name: Name) -> Bool {
  now.hive(name).bees.was_opened or any day, recording in now.hive(name).recordings {
    recording.morning.succession is :emergency_cells(_, _) and now.visit(day, name).deeds.has(:open)
  }
}

spec fn has_queen_or_heir(bees: Colony) -> Bool {
  colony.is_queenright(bees) or bees.succession is :emergency_cells(:living, _)
}
