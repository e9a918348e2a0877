import ../rules/examples { Example }

expect Example.all.map(example => diagnosis(example.colony()))
  == ["content", "hungry", "too hot", "crowded", "crowded and about to swarm", "cold", "queenless"]

expect diagnosis(Example.content.colony(size: 160)) == "filling up"

expect diagnosis(Colony { ..Example.crowded.colony(), succession: :swarm_cells(1) })
  == "crowded and rearing queens"

expect diagnosis(Example.content.colony(size: 0)) == "dead"

expect diagnosis(Colony { ..Example.queenless.colony(), succession: :emergency_cells(:living, 5) })
  == "queenless"

test "a colony with nobody left to fan is still too hot" {
  var bees = Colony { ..Example.hot.colony(size: 20), succession: :emergency_cells(:dead, 1) }
  bees.set_to_work()
  expect bees.count(:fanning) == 0 and diagnosis(bees) == "queenless and too hot"
}
