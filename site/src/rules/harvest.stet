// What a season comes to.
import fields

import ./colony { Colony }
import ./rulebook { Rules }
import ./season { Deed, Name, Season }
import ./weather { season_days }

const meals_per_jar = 150
const days_left_for_bees = 5

pub fn jars_from(bees: Colony) -> Int {
  spec left = bees.stores - result * meals_per_jar

  spec is_thriving = bees.workers.size > 0 and colony.is_queenright(bees)

  // A colony that's dead or queenless gives nothing.
  claim is_thriving or result == 0

  // From any other, the keeper takes every whole jar that she can, but never the bees' last five
  // days of food.
  claim result == 0 or (result > 0 and left >= 5 * bees.workers.size)
  claim not is_thriving or left < 5 * bees.workers.size + meals_per_jar

  if not (bees.is_alive() and bees.has_queen()) { return 0 }
  max(bees.stores - days_left_for_bees * bees.workers.size, 0) / meals_per_jar
}

pub fn jars(now: Season) -> Int { Name.all.sum(name => jars_from(now.hive(name).bees)) }

// What the same bees would have given in the same weather, with no keeper at all.
pub fn jars_if_left_alone(seed: u32, rules: Rules) -> Int {
  var alone = Season(seed, rules)
  for _ in 0..season_days { alone.play(:end_day) }
  jars(alone)
}

pub data Report {
  hive: Text,
  jars: Int,
  workers: Int,
  swarms: Int,
  starved: Int,
  listens: Int,
  looks: Int,
}

pub Report is fields.Fields

pub fn report(now: Season, name: Name) -> Report {
  hive = now.hive(name)
  Report {
    hive: name.label,
    jars: jars_from(hive.bees),
    workers: hive.bees.workers.size,
    swarms: hive.swarms(),
    starved: hive.starved(),
    listens: days_with(now, name, :listen),
    looks: days_with(now, name, :open),
  }
}

fn days_with(now: Season, name: Name, deed: Deed) -> Int {
  List.filled_by(season_days, day => now.visit(day, name)).count(visit => visit.deeds.has(deed))
}
