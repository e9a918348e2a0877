// All the page's words that depend on a season's rules. They're the same at every hive, so they
// tell nothing of what's inside one.
import ../rules/rulebook { Rules }
import ../rules/sound { Layer }

// A sound that a newcomer is told to listen for. Its layer gives it a color.
pub data Sign { key layer: Layer, sound: Text, meaning: Text }

pub data Guidance {
  signs: List<Sign>,
  space_tip: Text,
  look_tip: Text,
  // What a look inside costs a colony that has a queen.
  price_in_brief: Text,
  price_in_full: Text,
  // This follows the field guide's choices at a moan.
  caveat: Text?,
}

// There's no `else`, so a new set of rules doesn't compile until it has its words.
pub table under(rules: Rules) -> Guidance {
  :first  => first
  :second => second
  :third  => third
}

const hunger = Sign {
  layer: :begging,
  sound: "Falling whimpers",
  meaning: "They're hungry. Feed them.",
}

const heat = Sign { layer: :fanning, sound: "A rush of air", meaning: "They're hot. Shade them." }

const swarming = Sign {
  layer: :idling,
  sound: "A growl, then ticking",
  meaning: "They'll swarm. Add space.",
}

const first = Guidance {
  signs: [hunger, heat, swarming],
  space_tip: "For a loud growl, or ticking",
  look_tip: "For toots, or when you have to know.",
  price_in_brief: "a day's forage",
  price_in_full: "a day's foraging, and half the night's brood unless heat takes that anyway",
  caveat: "Your season began under older rules, so it has no losses and no spare queen.",
}

// From these rules on, a look halves the brood of a hot hive too.
const second = Guidance {
  ..first,
  price_in_brief: "a day's forage and half the brood",
  price_in_full: "a day's foraging and half the night's brood",
}

// From these on, queens are lost, and with a moan, ticking and toots foretell no swarm.
const third = Guidance {
  ..second,
  signs: [
    hunger,
    heat,
    Sign { ..swarming, sound: "Growl, ticking, no moan" },
    Sign { layer: :searching, sound: "A wavering moan", meaning: "No queen. See the field guide." },
  ],
  space_tip: "For a loud growl, or ticking with no moan",
  look_tip: "For toots with no moan, or when you have to know. Emergency cells lose a day.",
  caveat: none,
}
