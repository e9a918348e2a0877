// What becomes of a colony between one morning and the next.
import ./colony { Colony, Succession, Viability, is_queenright }
import ./jobs { Worker }
import ./rulebook { Rules }
import ./weather { Weather }

part proofs/secrecy

// A starving colony that falls below this many workers can't carry on.
const fewest_workers = 30

pub data Outcome { gathered: Int, starved: Size, has_swarmed: Bool }

// If the queen dies tonight, `loss` says whether the emergency cells will be living.
pub fn pass(
  edit bees: Colony,
  morning: Colony,
  tomorrow: Weather,
  rules: Rules,
  loss: Viability? = none,
) -> Outcome {
  spec survivors = old bees.workers.size - result.starved

  claim result.has_swarmed
    == (old bees.succession == :swarm_cells(colony.swarming_age) and survivors > 0)
  claim if bees.is_alive() and loss is none {
    bees.succession == next_succession(morning, old bees)
  } else {
    bees.succession is not :swarm_cells(_)
  }

  claim not bees.was_opened and not bees.has_cage
  claim colony.searches_if_queenless(bees)
  claim if old bees.count(:foraging) == 0 and old bees.count(:dancing) == 0 { result.gathered == 0 }

  // The stores gain just what's reported as gathered, less a meal each, and a swarm takes half.
  claim bees.stores
    == max(old bees.stores + result.gathered - old bees.workers.size, 0)
      / if result.has_swarmed { 2 } else { 1 }

  // Only a swarm, hunger or old age takes a worker, and nobody starves while there's a meal each.
  claim result.has_swarmed or bees.workers.size >= old colony.young(bees.workers) - result.starved
  claim result.starved == 0 or old bees.stores < old bees.workers.size

  // The brood goes by the colony as it was before it gathered or ate.
  claim if bees.is_alive() {
    colony.newborn(bees.workers) == eggs_hatched(old bees, rules)
  }

  // Nothing hatches without a queen.
  claim old is_queenright(bees) or colony.newborn(bees.workers) == 0

  // A queen dies only by a loss. A new one comes from ripe living cells, or is the spare.
  claim if bees.is_alive() {
    is_queenright(bees) == (loss is none and will_have_queen(old bees))
  }

  // With no loss she stays, even in a colony that dies, so an older season is never queenless.
  claim not old is_queenright(bees) or loss is not none or is_queenright(bees)

  gathered = gathering(bees)
  is_due_to_swarm = bees.succession == :swarm_cells(colony.swarming_age)
  eggs = eggs_hatched(bees, rules)
  bees.succession = next_succession(morning, bees)
  bees.stores += gathered
  starved = eat(edit bees)
  has_swarmed = is_due_to_swarm and bees.is_alive()
  if has_swarmed { swarm(edit bees) }
  if bees.is_alive() { grow_older(edit bees.workers, eggs) }
  if loss is some(viability) { bees.succession = :emergency_cells(viability, 1) }
  if not bees.is_alive() { bees.lose_cells() }
  bees.weather = tomorrow
  bees.was_opened = false
  bees.has_cage = false
  bees.set_to_work()
  Outcome { gathered, starved, has_swarmed }
}

pub spec fn will_have_queen(evening: Colony) -> Bool {
  match evening.succession {
    :queen_only | :swarm_cells(_) => true
    :emergency_cells(:living, age) => age == 6 and not evening.was_opened
    else => evening.has_cage
  }
}

// A dancer leads others to the best flowers, which is worth two foragers.
fn gathering(bees: Colony) -> Int {
  (bees.count(:foraging) + 2 * bees.count(:dancing)) * bees.weather.nectar()
}

// Hunger, heat and a chill each cost half the brood. Lifting the roof is no cure for heat, except
// under the first rules, where an opened hive suffers only the chill.
pub fn eggs_hatched(bees: Colony, rules: Rules) -> Size {
  if not bees.has_queen() { return 0 }
  is_overheated = if rules == :first { bees.is_hot() } else { bees.is_hot_when_shut() }
  var eggs = bees.eggs_per_day
  if bees.is_hungry() { eggs /= 2 }
  if is_overheated { eggs /= 2 }
  if bees.was_opened { eggs /= 2 }
  eggs
}

pub fn next_succession(morning: Colony, evening: Colony) -> Succession {
  if evening.has_cage and evening.accepts_queen() { return :queen_only }
  match evening.succession {
    // A whole day of crowding starts swarm cells, and the bees tear them down if it eases. Once a
    // queen is piping, it's too late for that.
    :queen_only if stayed_crowded(morning, evening) => :swarm_cells(1)
    :swarm_cells(age) if age == colony.swarming_age => :queen_only
    :swarm_cells(age) if age == colony.piping_age => :swarm_cells(age + 1)
    :swarm_cells(age) if stayed_crowded(morning, evening) and has_enough_rearers(morning) =>
      :swarm_cells(age + 1)
    :queen_only | :swarm_cells(_) => :queen_only

    // Emergency cells age whether or not it's crowded, but a chill holds them back.
    :emergency_cells(_, _) if evening.was_opened => evening.succession
    :emergency_cells(viability, age) if age < colony.last_emergency_age =>
      :emergency_cells(viability, age + 1)
    :emergency_cells(:living, _) => :queen_only
    :emergency_cells(:dead, _) | :no_queen_or_cells => :no_queen_or_cells
  }
}

fn stayed_crowded(morning: Colony, evening: Colony) -> Bool {
  morning.is_crowded() and evening.is_crowded()
}

fn has_enough_rearers(bees: Colony) -> Bool { bees.count(:rearing) >= colony.fewest_rearers }

// Returns how many workers starve, which is half of those who go without.
fn eat(edit bees: Colony) -> Size {
  claim colony.young(bees.workers) >= old colony.young(bees.workers) - result

  size = bees.workers.size
  unfed = (size - bees.stores).clamp(0, size)
  bees.stores = max(bees.stores - size, 0)
  starved = if unfed > 0 and size - unfed / 2 < fewest_workers { size } else { unfed / 2 }
  bees.workers.truncate(size - starved)
  starved
}

// The older half of the workers leave, with half the stores inside them. The old queen goes too,
// and her daughter lays less.
fn swarm(edit bees: Colony) {
  bees.workers.truncate(bees.workers.size / 2)
  bees.stores /= 2
  bees.eggs_per_day = bees.eggs_per_day * 2 / 3
}

fn grow_older(edit workers: List<Worker>, hatched: Size) {
  claim workers.size == old colony.young(workers) + hatched
  claim colony.newborn(workers) == hatched

  for edit worker in workers { worker.age += 1 }
  workers.retain(worker => worker.age < colony.lifespan)
  workers = List.filled(hatched, Worker { age: 0 }) + workers
}
