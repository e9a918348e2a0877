// When the keeper is asked before a deed, since it may throw away something that she's short of.
import ./season { Deed, Name, Season }

pub type Warning = takes_no_syrup | would_kill_her | might_kill_her

// What she's told before that deed, or none if it's done at once.
pub fn warning(now: Season, name: Name, deed: Deed) -> Warning? {
  bees = now.hive(name).bees
  match deed {
    :feed if not bees.takes_syrup() => :takes_no_syrup

    // Living cells and dead get the same question, or it would tell them apart without a look.
    :give_queen if bees.has_young_cells() and not has_seen_cells(now, name) => :might_kill_her
    :give_queen if not bees.accepts_queen() => :would_kill_her
    else => none
  }
}

// A hive builds emergency cells only once, so any that she has seen there are the ones it has.
fn has_seen_cells(now: Season, name: Name) -> Bool {
  hive = now.hive(name)
  for day, recording in hive.recordings {
    if recording.morning.queen is :in_cells(_, _) and now.visit(day, name).deeds.has(:open) {
      return true
    }
  }

  hive.bees.was_opened
}
