// What can be heard of a colony. A Sound or a Roar can only be made from a colony, so nothing is
// heard that its bees aren't doing.
import ./colony { Colony }

part proofs/honest_sound

// Each few bees at a job add one voice to its layer. A layer's place here decides how its notes are
// scattered, so a new one goes last.
pub table Layer | bees_per_voice: Int {
  idling        | 3
  warming       | 6
  nursing       | 10
  foraging      | 12
  dancing       | 2
  piping        | 1
  begging       | 2
  fanning       | 4
  rearing       | 2
  searching     | 10
}

// How many bees are doing what this layer is the sound of.
pub fn Layer.bees_in(self, bees: Colony) -> Size {
  match self {
    :idling => bees.count(:idling)
    :warming => bees.count(:warming)
    :nursing => bees.count(:nursing)
    :foraging => bees.count(:foraging)
    :dancing => bees.count(:dancing)
    :piping => bees.piping_queens()
    :begging => bees.count(:begging)
    :fanning => bees.count(:fanning)
    :rearing => bees.count(:rearing)
    :searching => bees.count(:searching)
  }
}

pub type Sound { by_layer: List<Size> }
  claim @by_layer.size == Layer.all.size

pub fn Sound.of(bees: Colony) -> Sound {
  claim every layer: Layer {
    result.voices(layer) == layer.bees_in(bees).ceil_div(layer.bees_per_voice)
  }

  Sound { by_layer: Layer.all.map(layer => layer.bees_in(bees).ceil_div(layer.bees_per_voice)) }
}

pub fn Sound.voices(self, layer: Layer) -> Size { @by_layer[Int(layer)] }

// The same sound with every other layer silenced.
pub fn Sound.only(self, kept: Layer) -> Sound {
  claim every layer: Layer {
    result.voices(layer) == if layer == kept { @voices(layer) } else { 0 }
  }

  Sound { by_layer: Layer.all.map(layer => if layer == kept { @voices(layer) } else { 0 }) }
}

// One voice can be lost in the hum, so a warning only counts as audible when it has several.
pub fn Sound.tells_of_crowding(self) -> Bool { @voices(:idling) >= 8 }
pub fn Sound.tells_of_rearing(self) -> Bool { @voices(:rearing) >= 5 }

// The guards' answer to a knock.
pub type Roar { pub readonly voices: Size, pub readonly tenths_to_settle: Int }

// A well-fed colony settles in a second, and each missing day of food keeps it roaring longer.
pub fn Roar.of(bees: Colony) -> Roar {
  claim (result.voices > 0) == any bee in bees.workers { bee.job == :guarding }
  claim 10 <= result.tenths_to_settle <= 50

  Roar { voices: bees.count(:guarding), tenths_to_settle: 50 - 8 * bees.days_of_food().clamp(0, 5) }
}

pub fn Roar.seconds(self) -> F64 { F64(@tenths_to_settle) / 10.0 }
