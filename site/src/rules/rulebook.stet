// A save is only a seed and some moves, so changing a rule in place would rewrite saved seasons.
// Add a case here instead, give it its words in screens/guidance.stet, and say in README.md what
// differs. The cases' names are saved.
import json { Json }

pub type Rules = first | second | third
pub Rules is Json

pub const newest = Rules.third

claim every rules: Rules { Int(rules) <= Int(newest) }

// Whether queens are lost, and the keeper has a spare.
pub fn Rules.has_losses(self) -> Bool { self is not :first | :second }
