// The page's words for each layer of the hum.
import ../rules/sound { Layer, Sound }

// `loud_at` is the number of voices from which a caption calls the layer loud.
pub data Words { noise: Text, bees: Text, loud_at: Int }

pub table words(layer: Layer) -> Words {
  :idling    => Words { noise: "growl", bees: "Idle workers", loud_at: 8 }
  :warming   => Words { noise: "shiver", bees: "Warmers", loud_at: 8 }
  :nursing   => Words { noise: "hum", bees: "Nurses", loud_at: 10 }
  :foraging  => Words { noise: "swoops", bees: "Foragers", loud_at: 9 }
  :dancing   => Words { noise: "rattle", bees: "Dancers", loud_at: 6 }
  :piping    => Words { noise: "toots", bees: "Piping queens", loud_at: 2 }
  :begging   => Words { noise: "whimpers", bees: "Beggars", loud_at: 6 }
  :fanning   => Words { noise: "rush of air", bees: "Fanners", loud_at: 7 }
  :rearing   => Words { noise: "ticking", bees: "Queen rearers", loud_at: 8 }
  :searching => Words { noise: "moan", bees: "Searchers", loud_at: 6 }
}

// A caption says what can be heard, and leaves its meaning to the keeper.
pub fn caption(heard: Sound) -> Text {
  sounding = Layer.all.filter(layer => heard.voices(layer) > 0)
  if sounding.is_empty() { return "silence" }
  sounding.map(layer => "{strength(layer, heard.voices(layer))} {words(layer).noise}").join(", ")
}

fn strength(layer: Layer, voices: Int) -> Str {
  loud_at = words(layer).loud_at
  if voices >= loud_at { "loud" } else if 2 * voices >= loud_at { "clear" } else { "faint" }
}

// Joins phrases as in "a, b and c". It's none if there are none.
pub fn listed(phrases: [Text]) -> Text? {
  last = try phrases.last()
  if phrases.size == 1 { last } else { "{phrases[..phrases.size - 1].join(", ")} and {last}" }
}
