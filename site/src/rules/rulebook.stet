// A save is only a seed and some moves, so changing a rule in place would rewrite saved seasons.
// Add a case here instead, and say in README.md what differs. The cases' names are saved.
import json { Json }

pub type Rules = first | second
pub Rules is Json

pub const newest = Rules.second

claim every rules: Rules { Int(rules) <= Int(newest) }
