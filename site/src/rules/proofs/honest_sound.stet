// The keeper goes by sound alone. This proves that a hum and a roar tell her the truth about the
// bees who make them. The page never calls it.
part of sound

// Eight voices of growl take 22 idle workers, and five of ticking take 9 rearers. Those are the
// numbers that the synthesizer's tests pick out of a noisy hum.
pub proof fn a_warning_takes_many_bees(bees: Colony) {
  claim Sound.of(bees).tells_of_crowding() == (bees.workers.count(bee => bee.job == :idling) >= 22)
  claim Sound.of(bees).tells_of_rearing() == (bees.workers.count(bee => bee.job == :rearing) >= 9)
}

// A layer sounds exactly when some bee is doing its job.
pub proof fn layers_are_honest(bees: Colony) {
  spec heard = Sound.of(bees)
  claim (heard.voices(:idling) > 0) == any bee in bees.workers { bee.job == :idling }
  claim (heard.voices(:warming) > 0) == any bee in bees.workers { bee.job == :warming }
  claim (heard.voices(:nursing) > 0) == any bee in bees.workers { bee.job == :nursing }
  claim (heard.voices(:foraging) > 0) == any bee in bees.workers { bee.job == :foraging }
  claim (heard.voices(:dancing) > 0) == any bee in bees.workers { bee.job == :dancing }
  claim (heard.voices(:begging) > 0) == any bee in bees.workers { bee.job == :begging }
  claim (heard.voices(:fanning) > 0) == any bee in bees.workers { bee.job == :fanning }
  claim (heard.voices(:rearing) > 0) == any bee in bees.workers { bee.job == :rearing }
  claim (heard.voices(:searching) > 0) == any bee in bees.workers { bee.job == :searching }
  claim (heard.voices(:piping) > 0)
    == (bees.workers.size > 0
      and bees.succession is :swarm_cells(3 | 4) | :emergency_cells(:living, 5 | 6))
}

// A hive with no living bee makes no sound, whatever has been left in it.
pub proof fn the_dead_are_silent(bees: Colony) {
  require bees.workers.size == 0
  claim every layer: Layer { Sound.of(bees).voices(layer) == 0 }
  claim Roar.of(bees).voices == 0
}

// Of two colonies of one size, the one with less food never settles sooner. One that can't feed
// itself today roars five times as long as one with five days' food.
pub proof fn the_roar_tells_of_hunger(lean: Colony, fat: Colony) {
  spec size = lean.workers.size

  require size > 0 and fat.workers.size == size and 0 <= lean.stores <= fat.stores

  claim Roar.of(lean).tenths_to_settle >= Roar.of(fat).tenths_to_settle
  claim (Roar.of(lean).tenths_to_settle == 50) == (lean.stores < size)
  claim (Roar.of(fat).tenths_to_settle == 10) == (fat.stores >= 5 * size)
}
