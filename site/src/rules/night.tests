import ./examples { Example }
import ./rulebook

const downpour = Weather { bloom: :gap, sky: :rain, air: 20 }

fn overnight(morning: Colony) -> (Colony, Outcome) {
  var bees = copy morning
  outcome = pass(edit bees, morning, morning.weather, rulebook.newest)
  (bees, outcome)
}

test "a content colony stores what it doesn't eat, and grows" {
  (bees, outcome) = overnight(Example.content.colony())
  expect outcome == Outcome { gathered: (67 + 2 * 5) * 5, starved: 0, has_swarmed: false }
  expect bees.stores == 720 + 385 - 120
  expect bees.workers.size == 120 - 6 + 10
}

test "an opened colony gathers nothing, and is warm again by morning" {
  (bees, outcome) = overnight(Example.chilled.colony())
  expect outcome.gathered == 0 and bees.stores == 720 - 120
  expect bees.temperature() == 35 and bees.count(:foraging) > 0
}

test "hunger, heat and chill each cost half the brood" {
  (bees, _) = overnight(each(Example.hungry, Example.hot, Example.chilled).colony())
  expect bees.workers.size == 120 - 6 + 5
}

test "half of the workers who go without starve" {
  (bees, outcome) = overnight(Colony { ..Example.hungry.colony(), weather: downpour })
  expect outcome.starved == 30 and bees.stores == 0
}

test "a small starving colony dies out, and stays dead" {
  (bees, outcome) = overnight(Colony { ..Example.hungry.colony(size: 32), weather: downpour })
  expect outcome.starved == 32 and not bees.is_alive()
  expect not overnight(bees).0.is_alive()
}

test "a swarm takes the older half of the workers" {
  (bees, outcome) = overnight(Colony { ..Example.swarming.colony(), succession: :swarm_cells(4) })
  expect outcome.has_swarmed
  expect (bees.workers.size, bees.eggs_per_day, bees.succession) == (60 + 10, 6, :queen_only)
}

test "a colony that starves with ripe queen cells loses them, and doesn't swarm" {
  last_few = Example.hungry.colony(size: 32)
  (bees, outcome) =
    overnight(Colony { ..last_few, weather: downpour, succession: :swarm_cells(each(3, 4)) })
  expect not bees.is_alive() and bees.succession == :queen_only and not outcome.has_swarmed
}
