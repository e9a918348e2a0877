// What can be heard of a colony. A Sound or a Roar can only be made from a colony, so nothing is
// heard that its bees aren't doing.
import ./colony { Colony }

// Each few bees at a job add one voice to its layer. A layer's place here decides how its notes are
// scattered, so a new one goes last.
pub table Layer | bees_per_voice: Int {
  idling        | 3
  warming       | 6
  nursing       | 10
  foraging      | 12
  dancing       | 2
  piping        | 1
  begging       | 2
  fanning       | 4
  rearing       | 2
  searching     | 10
}

// How many bees are doing what this layer is the sound of.
pub fn Layer.bees_in(self, bees: Colony) -> Size {
  match self {
    :idling => bees.count(:idling)
    :warming => bees.count(:warming)
    :nursing => bees.count(:nursing)
    :foraging => bees.count(:foraging)
    :dancing => bees.count(:dancing)
    :piping => bees.piping_queens()
    :begging => bees.count(:begging)
    :fanning => bees.count(:fanning)
    :rearing => bees.count(:rearing)
    :searching => bees.count(:searching)
  }
}

pub type Sound { by_layer: List<Size> }
  claim @by_layer.size == Layer.all.size

pub fn Sound.of(bees: Colony) -> Sound {
  claim every layer: Layer {
    result.voices(layer) == layer.bees_in(bees).ceil_div(layer.bees_per_voice)
  }

  Sound { by_layer: Layer.all.map(layer => layer.bees_in(bees).ceil_div(layer.bees_per_voice)) }
}

pub fn Sound.voices(self, layer: Layer) -> Size { @by_layer[Int(layer)] }

// The same sound with every other layer silenced.
pub fn Sound.only(self, kept: Layer) -> Sound {
  claim every layer: Layer {
    result.voices(layer) == if layer == kept { @voices(layer) } else { 0 }
  }

  Sound { by_layer: Layer.all.map(layer => if layer == kept { @voices(layer) } else { 0 }) }
}

// One voice can be lost in the hum, so a warning only counts as audible when it has several.
pub fn Sound.tells_of_crowding(self) -> Bool { @voices(:idling) >= 8 }
pub fn Sound.tells_of_rearing(self) -> Bool { @voices(:rearing) >= 5 }

// Eight voices of growl take 22 idle workers, and five of ticking take 9 rearers. Those are the
// numbers that the synthesizer's tests pick out of a noisy hum.
pub proof fn a_warning_takes_many_bees(bees: Colony) {
  claim Sound.of(bees).tells_of_crowding() == (bees.workers.count(bee => bee.job == :idling) >= 22)
  claim Sound.of(bees).tells_of_rearing() == (bees.workers.count(bee => bee.job == :rearing) >= 9)
}

// A layer sounds exactly when some bee is doing its job.
pub proof fn layers_are_honest(bees: Colony) {
  spec heard = Sound.of(bees)
  claim (heard.voices(:idling) > 0) == any bee in bees.workers { bee.job == :idling }
  claim (heard.voices(:warming) > 0) == any bee in bees.workers { bee.job == :warming }
  claim (heard.voices(:nursing) > 0) == any bee in bees.workers { bee.job == :nursing }
  claim (heard.voices(:foraging) > 0) == any bee in bees.workers { bee.job == :foraging }
  claim (heard.voices(:dancing) > 0) == any bee in bees.workers { bee.job == :dancing }
  claim (heard.voices(:begging) > 0) == any bee in bees.workers { bee.job == :begging }
  claim (heard.voices(:fanning) > 0) == any bee in bees.workers { bee.job == :fanning }
  claim (heard.voices(:rearing) > 0) == any bee in bees.workers { bee.job == :rearing }
  claim (heard.voices(:searching) > 0) == any bee in bees.workers { bee.job == :searching }
  claim (heard.voices(:piping) > 0)
    == (bees.workers.size > 0
      and bees.succession is :swarm_cells(3 | 4) | :emergency_cells(:living, 5 | 6))
}

// A hive with no living bee makes no sound, whatever has been left in it.
pub proof fn the_dead_are_silent(bees: Colony) {
  require bees.workers.size == 0
  claim every layer: Layer { Sound.of(bees).voices(layer) == 0 }
  claim Roar.of(bees).voices == 0
}

// The guards' answer to a knock.
pub type Roar { pub readonly voices: Size, pub readonly tenths_to_settle: Int }

// A well-fed colony settles in a second, and each missing day of food keeps it roaring longer.
pub fn Roar.of(bees: Colony) -> Roar {
  claim (result.voices > 0) == any bee in bees.workers { bee.job == :guarding }
  claim 10 <= result.tenths_to_settle <= 50

  Roar { voices: bees.count(:guarding), tenths_to_settle: 50 - 8 * bees.days_of_food().clamp(0, 5) }
}

// Of two colonies of one size, the one with less food never settles sooner. One that can't feed
// itself today roars five times as long as one with five days' food.
pub proof fn the_roar_tells_of_hunger(lean: Colony, fat: Colony) {
  spec size = lean.workers.size

  require size > 0 and fat.workers.size == size and 0 <= lean.stores <= fat.stores

  claim Roar.of(lean).tenths_to_settle >= Roar.of(fat).tenths_to_settle
  claim (Roar.of(lean).tenths_to_settle == 50) == (lean.stores < size)
  claim (Roar.of(fat).tenths_to_settle == 10) == (fat.stores >= 5 * size)
}

pub fn Roar.seconds(self) -> F64 { F64(@tenths_to_settle) / 10.0 }
