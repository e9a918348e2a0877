import ../rules/examples { Example }

expect Example.all.map(example => diagnosis(example.colony()))
  == ["content", "hungry", "too hot", "crowded", "crowded and about to swarm", "cold", "queenless"]

expect diagnosis(Example.content.colony(size: 160)) == "filling up"
expect diagnosis(Colony { ..Example.crowded.colony(), cell_age: 1 }) == "crowded and rearing queens"
expect diagnosis(Example.content.colony(size: 0)) == "dead"
