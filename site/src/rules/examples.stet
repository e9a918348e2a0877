// Colonies that each have one thing on their mind, for the field guide and for tests.
import ./colony { Colony }
import ./weather { Weather }

pub type Example = content | hungry | hot | crowded | swarming | chilled | queenless

pub fn Example.colony(self, size: Size = 120) -> Colony {
  var bees = Colony {
    workers: colony.mixed_workers(size),
    stores: 6 * size,
    eggs_per_day: 10,
    sun_trap: 6,
    weather: Weather { bloom: :apple, sky: :sun, air: 20 },
  }

  match self {
    :content => {}
    :hungry => bees.stores = size / 2
    :hot => bees.weather.air = 31
    :crowded => bees.boxes = 1
    :swarming => (bees.boxes, bees.succession) = (1, :swarm_cells(colony.piping_age))
    :chilled => bees.was_opened = true
    :queenless => bees.succession = :emergency_cells(:living, 1)
  }

  bees.set_to_work()
  bees
}
