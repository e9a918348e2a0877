// One colony at one moment: its workers, its stores, and what they make of the day.
import ./jobs { Job, Need, Worker }
import ./weather { Weather }

pub const lifespan = 20
pub const max_boxes = 4
pub const ideal_temperature = 35

// With this many workers idle, a colony is crowded and starts to think of swarming.
pub const crowd = 24

// Swarm cells die unless this many workers tend them.
pub const fewest_rearers = 10

// Swarm cells are this many days old when the first queen pipes, and when the swarm leaves.
pub const piping_age = 3
pub const swarming_age = 4

// Emergency cells are this many days old when a queen toots in living ones, and on their last day.
const tooting_age = 5
pub const last_emergency_age = 6
const emergency_rearers = 12

// A place on the comb holds one worker, or some honey.
pub const places_per_box = 100
pub const meals_per_place = 30

const days_of_syrup = 5
const opening_chill = 6

pub type Boxes = Int where 1 <= it <= max_boxes
pub type SwarmCellAge = Int where 1 <= it <= swarming_age
pub type EmergencyCellAge = Int where 1 <= it <= last_emergency_age

// Whether emergency cells will hatch. The workers tend dead ones just as they do living ones.
pub type Viability = living | dead

// A colony's queen and its queen cells. Swarm cells are built beside a queen, and emergency cells
// are the one try to replace her, so no colony has both.
pub type Succession =
  | queen_only
  | swarm_cells(age: SwarmCellAge)
  | emergency_cells(viability: Viability, age: EmergencyCellAge)
  | no_queen_or_cells

pub data Colony {
  // The youngest come first.
  workers: List<Worker>,
  // Food is counted in meals, and a worker eats one a day.
  stores: Int,
  eggs_per_day: Size,
  // How many degrees the sun adds where this hive stands.
  sun_trap: Int,
  weather: Weather,
  boxes: Boxes = 2,
  succession: Succession = :queen_only,
  is_shaded: Bool = false,
  was_opened: Bool = false,
  // The spare queen waits at the door until night.
  has_cage: Bool = false,
}

// Workers whose ages are spread evenly over a lifetime.
pub fn mixed_workers(size: Size) -> List<Worker> {
  List.filled_by(size, rank => Worker { age: rank * lifespan / size })
}

pub fn Colony.count(self, job: Job) -> Size { jobs.head_count(@workers, job) }

// The workers who aren't due to die of old age tonight.
pub spec fn young(workers: [Worker]) -> Int { jobs.ages(workers).count(age => age + 1 < lifespan) }

// The workers who hatched last night.
pub spec fn newborn(workers: [Worker]) -> Int { jobs.ages(workers).count(age => age == 0) }

// Claims say this and not `has_queen`, so that a slip in that can't make them true.
pub spec fn is_queenright(bees: Colony) -> Bool { bees.succession is :queen_only | :swarm_cells(_) }

pub fn Colony.is_alive(self) -> Bool { not @workers.is_empty() }
pub fn Colony.has_queen(self) -> Bool { @succession is :queen_only | :swarm_cells(_) }
pub fn Colony.has_cells(self) -> Bool { @succession is not :queen_only | :no_queen_or_cells }
pub fn Colony.is_crowded(self) -> Bool { @count(:idling) >= crowd }
pub fn Colony.is_hungry(self) -> Bool { @stores < 2 * @workers.size }
pub fn Colony.takes_syrup(self) -> Bool { @stores < days_of_syrup * @workers.size }
pub fn Colony.is_hot(self) -> Bool { @temperature() > ideal_temperature }
pub fn Colony.is_hot_when_shut(self) -> Bool { Colony { ..self, was_opened: false }.is_hot() }

// A colony that has a queen, or one on the way, kills the spare.
pub fn Colony.accepts_queen(self) -> Bool {
  @succession is :no_queen_or_cells | :emergency_cells(:dead, _)
}

// Living or dead, these aren't yet due to toot.
pub fn Colony.has_young_emergency_cells(self) -> Bool {
  @succession is :emergency_cells(_, age) and age < tooting_age
}

// A young queen doesn't outlive the workers who feed her.
pub fn Colony.piping_queens(self) -> Size {
  if not @is_alive() { return 0 }
  match @succession {
    :swarm_cells(age) if age >= piping_age => age - piping_age + 1
    :emergency_cells(:living, age) if age >= tooting_age => 1
    else => 0
  }
}

pub fn Colony.days_of_food(self) -> Int {
  if @is_alive() { @stores / @workers.size } else { 0 }
}

// Bees and honey compete for the same comb. Past 100, it's overfull.
pub fn Colony.percent_full(self) -> Int {
  (@workers.size + @stores / meals_per_place) * 100 / (@boxes * places_per_box)
}

// The brood nest's temperature in °C. Fanning carries off the first few degrees of heat.
pub fn Colony.temperature(self) -> Int {
  if @was_opened { return ideal_temperature - opening_chill }
  ideal_temperature + max(@heat() - 2, 0) / 2
}

// The degrees that the bees have to get rid of.
fn Colony.heat(self) -> Int {
  sun = if @weather.sky == :sun and not @is_shaded { @sun_trap } else { 0 }
  if @was_opened { 0 } else { max(@weather.air + sun + @percent_full() / 25 - 32, 0) }
}

// The degrees that the bees have to make up. A half-empty hive is harder to keep warm.
fn Colony.cold(self) -> Int { max(18 - @weather.air - @percent_full() / 20, 0) }

fn Colony.share(self, percent: Int) -> Int { (@workers.size * percent).ceil_div(100) }

fn Colony.rearers_needed(self) -> Int {
  match @succession {
    :swarm_cells(age) => fewest_rearers + 2 * age
    :emergency_cells(_, _) => emergency_rearers
    :queen_only | :no_queen_or_cells => 0
  }
}

// What has to be done, with the most urgent first.
fn Colony.needs(self) -> List<Need> {
  dancers = if @was_opened { 0 } else { @share(@weather.nectar() - 1) }

  // In the rain, most foragers stay in and help with the brood.
  nurses = @share(if @weather.sky == :rain { 60 } else { 35 })
  [
    Need { job: :searching, workers: if @has_queen() { 0 } else { @share(50) } },
    Need { job: :guarding, workers: @share(5) },
    Need { job: :rearing, workers: @rearers_needed() },
    Need { job: :idling, workers: min((@percent_full() - 88) * 2, @share(25)) },
    Need { job: :begging, workers: (2 * @workers.size - @stores).ceil_div(12) },
    Need { job: :fanning, workers: @share(min(4 * @heat(), 40)) },
    Need { job: :warming, workers: @share(3 * @cold()) },
    Need { job: :nursing, workers: if @has_queen() { nurses } else { 0 } },
    Need { job: :dancing, workers: dancers },
  ]
}

pub spec fn searches_if_queenless(bees: Colony) -> Bool {
  (bees.count(:searching) > 0) == (bees.workers.size > 0 and not is_queenright(bees))
}

// Gives every worker the job that the colony now needs of her.
pub fn Colony.set_to_work(edit self) {
  claim identical(self, Colony { ..old self, workers: @workers })
  claim @workers.size == old @workers.size
  claim young(@workers) == old young(@workers)
  claim newborn(@workers) == old newborn(@workers)
  claim if @was_opened { @count(:foraging) == 0 and @count(:dancing) == 0 }
  claim searches_if_queenless(self)

  needs = @needs()
  jobs.share_out(edit @workers, needs, if @was_opened { :warming } else { :foraging })
}

pub fn Colony.lose_cells(edit self) {
  @succession = if @has_queen() { :queen_only } else { :no_queen_or_cells }
}

// What a keeper can do to a colony.
pub type Care = feed | add_box | shade | unshade | open | cut_cells | give_queen

// The bees answer at once, so the keeper can hear whether it helped.
pub fn Colony.receive(edit self, care: Care) {
  claim @workers.size == old @workers.size
  claim young(@workers) == old young(@workers)
  claim @stores >= old @stores
  claim care == :cut_cells or @succession == old @succession
  claim if care == :cut_cells {
    @succession == if old is_queenright(self) { :queen_only } else { :no_queen_or_cells }
  }

  claim @has_cage == (care == :give_queen or old @has_cage)
  claim searches_if_queenless(self)
  claim @was_opened == (care == :open or old @was_opened)
  claim if @was_opened { @count(:foraging) == 0 and @count(:dancing) == 0 }
  claim if care == :open and not old @was_opened { @temperature() <= old @temperature() - 6 }

  match care {
    // Bees take only the syrup that they need, so it's wasted on a well-fed colony.
    :feed => @stores = max(@stores, days_of_syrup * @workers.size)
    :add_box => @boxes = min(@boxes + 1, max_boxes)
    :shade => @is_shaded = true
    :unshade => @is_shaded = false
    :open => @was_opened = true
    :cut_cells => @lose_cells()
    :give_queen => @has_cage = true
  }

  @set_to_work()
}
