// What becomes of a colony between one morning and the next.
import ./colony { CellAge, Cells, Colony, Queen }
import ./jobs { Worker }
import ./rulebook { Rules }
import ./weather { Weather }

part secrecy

// A starving colony that falls below this many workers can't carry on.
const fewest_workers = 30

pub data Outcome { gathered: Int, starved: Size, has_swarmed: Bool }

// If the queen dies tonight, `loss` is the emergency cells that will be built.
pub fn pass(
  edit bees: Colony,
  morning: Colony,
  tomorrow: Weather,
  rules: Rules,
  loss: Cells? = none,
) -> Outcome {
  spec survivors = old bees.workers.size - result.starved

  claim result.has_swarmed
    == (old bees.has_queen() and old bees.cell_age == colony.swarming_age and survivors > 0)
  claim bees.cell_age
    == if bees.is_alive() and loss is none { next_cell_age(morning, old bees) } else { 0 }
  claim not bees.was_opened and not bees.has_cage
  claim colony.searches_if_queenless(bees)
  claim if old bees.count(:foraging) == 0 and old bees.count(:dancing) == 0 { result.gathered == 0 }

  // The stores gain just what's reported as gathered, less a meal each, and a swarm takes half.
  claim bees.stores
    == max(old bees.stores + result.gathered - old bees.workers.size, 0)
      / if result.has_swarmed { 2 } else { 1 }

  // Only a swarm, hunger or old age takes a worker, and nobody starves while there's a meal each.
  claim result.has_swarmed or bees.workers.size >= old colony.young(bees.workers) - result.starved
  claim result.starved == 0 or old bees.stores < old bees.workers.size

  // The brood goes by the colony as it was before it gathered or ate.
  claim if bees.is_alive() {
    colony.newborn(bees.workers) == eggs_hatched(old bees, rules)
  }

  // Nothing hatches without a queen.
  claim old bees.queen == :laying or colony.newborn(bees.workers) == 0

  // A queen dies only by a loss. A new one comes from ripe living cells, or is the spare.
  claim if bees.is_alive() {
    (bees.queen == :laying) == (loss is none and will_have_queen(old bees))
  }

  // With no loss she stays, even in a colony that dies, so an older season is never queenless.
  claim old bees.queen != :laying or loss is not none or bees.queen == :laying

  gathered = gathering(bees)
  are_cells_ripe = bees.has_queen() and bees.cell_age == colony.swarming_age
  eggs = eggs_hatched(bees, rules)
  bees.cell_age = next_cell_age(morning, bees)
  bees.queen = next_queen(bees)
  bees.stores += gathered
  starved = eat(edit bees)
  has_swarmed = are_cells_ripe and bees.is_alive()
  if has_swarmed { swarm(edit bees) }
  if bees.is_alive() { grow_older(edit bees.workers, eggs) }
  if loss is some(cells) { (bees.queen, bees.cell_age) = (:in_cells(cells, 1), 0) }
  if not bees.is_alive() { bees.lose_cells() }
  bees.weather = tomorrow
  bees.was_opened = false
  bees.has_cage = false
  bees.set_to_work()
  Outcome { gathered, starved, has_swarmed }
}

pub spec fn will_have_queen(evening: Colony) -> Bool {
  match evening.queen {
    :laying => true
    :in_cells(:living, age) => age == 6 and not evening.was_opened
    else => evening.has_cage
  }
}

// A dancer leads others to the best flowers, which is worth two foragers.
fn gathering(bees: Colony) -> Int {
  (bees.count(:foraging) + 2 * bees.count(:dancing)) * bees.weather.nectar()
}

// Hunger, heat and a chill each cost half the brood. Lifting the roof is no cure for heat, except
// under the first rules, where an opened hive suffers only the chill.
pub fn eggs_hatched(bees: Colony, rules: Rules) -> Size {
  if not bees.has_queen() { return 0 }
  is_overheated = if rules == :first { bees.is_hot() } else { bees.is_hot_when_shut() }
  var eggs = bees.eggs_per_day
  if bees.is_hungry() { eggs /= 2 }
  if is_overheated { eggs /= 2 }
  if bees.was_opened { eggs /= 2 }
  eggs
}

// A whole day of crowding starts swarm cells, and the bees tear them down if it eases. Once a queen
// is piping, it's too late for that.
pub fn next_cell_age(morning: Colony, evening: Colony) -> CellAge {
  age = evening.cell_age
  if age == colony.swarming_age or not evening.has_queen() { return 0 }
  if age == colony.piping_age { return age + 1 }
  is_tended = age == 0 or morning.count(:rearing) >= colony.fewest_rearers
  if morning.is_crowded() and evening.is_crowded() and is_tended { age + 1 } else { 0 }
}

fn next_queen(evening: Colony) -> Queen {
  if evening.has_cage and evening.accepts_queen() { return :laying }

  // Emergency cells age whether or not it's crowded, but a chill holds them back.
  :in_cells(cells, age) = evening.queen else return evening.queen
  if evening.was_opened { return evening.queen }
  if age < colony.last_emergency_age { return :in_cells(cells, age + 1) }
  if cells == :living { :laying } else { :gone }
}

// Returns how many workers starve, which is half of those who go without.
fn eat(edit bees: Colony) -> Size {
  claim colony.young(bees.workers) >= old colony.young(bees.workers) - result

  size = bees.workers.size
  unfed = (size - bees.stores).clamp(0, size)
  bees.stores = max(bees.stores - size, 0)
  starved = if unfed > 0 and size - unfed / 2 < fewest_workers { size } else { unfed / 2 }
  bees.workers.truncate(size - starved)
  starved
}

// The older half of the workers leave, with half the stores inside them. The old queen goes too,
// and her daughter lays less.
fn swarm(edit bees: Colony) {
  bees.workers.truncate(bees.workers.size / 2)
  bees.stores /= 2
  bees.eggs_per_day = bees.eggs_per_day * 2 / 3
}

fn grow_older(edit workers: List<Worker>, hatched: Size) {
  claim workers.size == old colony.young(workers) + hatched
  claim colony.newborn(workers) == hatched

  for edit worker in workers { worker.age += 1 }
  workers.retain(worker => worker.age < colony.lifespan)
  workers = List.filled(hatched, Worker { age: 0 }) + workers
}
