// A season's weather. The flowers always come in the same order, and a seed chooses the skies.
import random

pub const days_per_bloom = 6
pub const season_days = 24

// `air` is the usual temperature in °C, and `nectar` is the meals that a forager brings in a day.
pub table Bloom | label: Str      | air: Int | nectar: Int | rainy_days: Int | cloudy_days: Int {
  dandelion     | "Dandelions"    | 14       | 2           | 2               | 2
  apple         | "Apple blossom" | 20       | 5           | 1               | 2
  gap           | "The June gap"  | 24       | 0           | 1               | 2
  lime          | "Lime flowers"  | 26       | 7           | 0               | 2
}

pub table Sky | label: Str | warmth: Int {
  sun         | "Sunny"    | 2
  cloud       | "Cloudy"   | -1
  rain        | "Rain"     | -4
}

pub data Weather { bloom: Bloom, sky: Sky, air: Int }

// Rain washes most of the nectar out of the flowers.
pub fn Weather.nectar(self) -> Int {
  if @sky == :rain { @bloom.nectar / 3 } else { @bloom.nectar }
}

// The weather for each day of a season.
pub fn forecast(edit rng: random.Rng) -> List<Weather> {
  var days = List<Weather>()
  for bloom in Bloom.all {
    for sky in skies(bloom, edit rng) {
      days.push(Weather { bloom, sky, air: bloom.air + sky.warmth + rng.below(4) })
    }
  }

  days
}

// Each bloom opens on a sunny day, and its other days come in any order.
fn skies(bloom: Bloom, edit rng: random.Rng) -> List<Sky> {
  var later = List.filled(bloom.rainy_days, Sky.rain) + List.filled(bloom.cloudy_days, Sky.cloud)
  while later.size < days_per_bloom - 1 { later.push(:sun) }
  rng.shuffle(edit later)
  later.insert(0, :sun)
  later
}
