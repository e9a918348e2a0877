// A colony, with a recording of each morning that it has lived through.
import ./colony { Care, Colony, Viability, is_queenright }
import ./night { Outcome }
import ./rulebook { Rules }
import ./sound { Sound }
import ./weather { Weather }

// The colony as the keeper found it that morning, and how its day ended.
pub data Recording { morning: Colony, outcome: Outcome }

pub type Hive {
  pub readonly bees: Colony,
  pub readonly this_morning: Colony,
  pub readonly recordings: List<Recording>,
}
  // A colony swarms only after crowding and queen rearing have both been audible, on two mornings
  // running, and with two more days in which to act.
  claim every day, recording in @recordings {
    if recording.outcome.has_swarmed {
      warned_on(@recordings, day - 3) and warned_on(@recordings, day - 2)
    }
  }
  // That holds because swarm cells only grow past their first two days on such mornings.
  claim if @bees.succession is :swarm_cells(age) and age >= 2 {
    warned_on(@recordings, @recordings.size - age + 1)
  }
  claim if @bees.succession is :swarm_cells(age) and age >= 3 {
    warned_on(@recordings, @recordings.size - age + 2)
  }
  // Bees can't leave without its being recorded as a swarm, which would get round the warning.
  claim every day in 1..@recordings.size {
    accounts_for(@recordings[day - 1], @recordings[day].morning)
  }
  claim if @recordings.size > 0 {
    accounts_for(@recordings[@recordings.size - 1], @this_morning)
  }
  // That holds because nothing that the keeper does takes away a bee or a meal.
  claim @bees.workers.size == @this_morning.workers.size and @bees.stores >= @this_morning.stores
  claim colony.young(@bees.workers) == colony.young(@this_morning.workers)
  claim if @bees.was_opened { @bees.count(:foraging) == 0 and @bees.count(:dancing) == 0 }
  // A living colony moans exactly when it has no queen, at the hive and in every recording.
  claim moans_if_queenless(@bees) and moans_if_queenless(@this_morning)
  claim every recording in @recordings { moans_if_queenless(recording.morning) }
  // A colony that has no queen in the morning neither hatches brood nor swarms that night.
  claim every day in 1..@recordings.size {
    needs_a_queen(@recordings[day - 1], @recordings[day].morning)
  }
  claim if @recordings.size > 0 {
    needs_a_queen(@recordings[@recordings.size - 1], @this_morning)
  }
  // That holds because a queen comes or goes only at night.
  claim is_queenright(@bees) == is_queenright(@this_morning)

spec fn moans_if_queenless(bees: Colony) -> Bool {
  (Sound.of(bees).voices(:searching) > 0) == (bees.workers.size > 0 and not is_queenright(bees))
}

spec fn needs_a_queen(day: Recording, next_morning: Colony) -> Bool {
  is_queenright(day.morning)
    or (colony.newborn(next_morning.workers) == 0 and not day.outcome.has_swarmed)
}

// With no swarm, a colony shrinks only by old age, or by hunger on a day without a meal for each.
spec fn accounts_for(day: Recording, next_morning: Colony) -> Bool {
  staying = colony.young(day.morning.workers) - day.outcome.starved
  (day.outcome.has_swarmed or next_morning.workers.size >= staying)
    and (day.outcome.starved == 0 or day.morning.stores < day.morning.workers.size)
}

spec fn warned_on(recordings: [Recording], day: Int) -> Bool {
  0 <= day < recordings.size and is_warning(recordings[day].morning)
}

// These are README.md's numbers for "audible". They're written out, so that no change to the code
// can weaken the claims above.
spec fn is_warning(bees: Colony) -> Bool {
  Sound.of(bees).voices(:idling) >= 8 and Sound.of(bees).voices(:rearing) >= 5
}

// A hive starts closed, and with no swarm cells.
pub fn Hive.new(take bees: Colony) -> Hive {
  claim result.recordings.is_empty() and identical(result.this_morning, result.bees)

  if bees.succession is :swarm_cells(_) { bees.lose_cells() }
  bees.was_opened = false
  bees.set_to_work()
  Hive { bees, this_morning: bees, recordings: [] }
}

pub fn Hive.receive(edit self, care: Care) {
  claim identical(self, Hive { ..old self, bees: @bees })
  claim @bees.was_opened == (care == :open or old @bees.was_opened)

  @bees.receive(care)
}

pub fn Hive.pass_night(edit self, tomorrow: Weather, rules: Rules, loss: Viability? = none) {
  // Today's recording is added, and no earlier one is touched.
  claim @recordings.size == old @recordings.size + 1
  claim identical(@recordings[..old @recordings.size], (old @recordings)[..])
  claim identical(@recordings[old @recordings.size].morning, old @this_morning)

  // What will be recorded tomorrow is what the keeper finds when she wakes.
  claim identical(@this_morning, @bees)

  // Opening a hive costs the whole day's foraging.
  claim if old @bees.was_opened { @recordings[old @recordings.size].outcome.gathered == 0 }
  claim if old @bees.was_opened {
    @bees.stores <= max(old @bees.stores - old @bees.workers.size, 0)
  }

  // The night's brood goes by the colony as the keeper left it.
  claim if @bees.is_alive() {
    colony.newborn(@bees.workers) == night.eggs_hatched(old @bees, rules)
  }

  // So does whether it wakes with a queen.
  claim if @bees.is_alive() {
    is_queenright(@bees) == (loss is none and night.will_have_queen(old @bees))
  }

  outcome = night.pass(edit @bees, @this_morning, tomorrow, rules, loss: loss)
  @recordings.push(Recording { morning: @this_morning, outcome })
  @this_morning = @bees
}

pub fn Hive.swarms(self) -> Size { @recordings.count(day => day.outcome.has_swarmed) }
pub fn Hive.starved(self) -> Int { @recordings.sum(day => day.outcome.starved) }
