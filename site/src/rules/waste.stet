// When the keeper is asked before a deed, since it may throw away something that she's short of.
import ./season { Deed, Name, Season }

pub type Warning = takes_no_syrup

// What she's told before that deed, or none if it's done at once.
pub fn warning(now: Season, name: Name, deed: Deed) -> Warning? {
  bees = now.hive(name).bees
  match deed {
    :feed if not bees.takes_syrup() => :takes_no_syrup
    else => none
  }
}
