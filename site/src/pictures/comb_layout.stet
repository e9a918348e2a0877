// Where each bee stands in the picture of a colony. The comb has one cell for each place in the
// hive, so when bees and honey overfill it, the last bees hang underneath.
import ../rules/colony { Colony }
import ../rules/jobs { Job }

pub const columns = 25

// Under the comb, these columns are left for the queen cells.
const queen_columns = 6

pub data Cell { column: Int, row: Int }
pub data Placed { cell: Cell, job: Job }

pub fn rows(bees: Colony) -> Int { bees.boxes * colony.places_per_box / columns }

pub fn cells(bees: Colony) -> List<Cell> {
  List.filled_by(rows(bees) * columns, at => Cell { column: at % columns, row: at / columns })
}

// Honey fills the comb from the top, in an arch over the brood.
pub fn honey(bees: Colony) -> List<Cell> {
  var filled = cells(bees).sorted_by(cell => 45 * cell.row - (cell.column - columns / 2).pow(2))
  filled.truncate((bees.stores / colony.meals_per_place).clamp(0, filled.size))
  filled
}

// The middle of the nurses, where the queen is drawn.
pub fn brood_nest(bees: Colony) -> Cell { Cell { column: 11, row: rows(bees) * 45 / 100 } }

// Each job gathers round a column, and a percentage of the way down. Earlier jobs choose first.
const stations: List<(Job, Int, Int)> = [
  (:rearing, 2, 100),
  (:guarding, 24, 100),
  (:nursing, 11, 45),
  (:searching, 11, 45),
  (:warming, 11, 45),
  (:begging, 1, 0),
  (:dancing, 19, 100),
  (:fanning, 2, 70),
  (:foraging, 24, 30),
  (:idling, 14, 100),
]

pub fn place_workers(bees: Colony) -> List<Placed> {
  var free = standing_room(bees), placed = List<Placed>()
  for (job, column, percent) in stations {
    station = Cell { column, row: rows(bees) * percent / 100 }

    // The best cells go last, and those are the nearest that are on the comb.
    free.sort_by(cell => (cell.row < rows(bees), -cell.distance_to(station)))
    for _ in 0..bees.count(job) {
      placed.push(Placed { cell: free.pop() else panic("every worker has standing room"), job })
    }
  }

  placed
}

fn standing_room(bees: Colony) -> List<Cell> {
  filled = Set.of(honey(bees))
  var free = cells(bees).filter(cell => not filled.has(cell))
  width = columns - queen_columns
  for extra in 0..bees.workers.size - free.size {
    free.push(Cell { column: queen_columns + extra % width, row: rows(bees) + 1 + extra / width })
  }

  free
}

pub fn Cell.x(self) -> F64 { F64(20 * @column + 10 * (@row % 2)) }
pub fn Cell.y(self) -> F64 { 17.5 * F64(@row) }

fn Cell.distance_to(self, other: Cell) -> Int {
  (@x() - other.x()).hypot(@y() - other.y()).to_int_clamped()
}
