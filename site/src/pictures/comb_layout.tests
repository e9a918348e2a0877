import ../rules/examples { Example }

test "every worker is drawn once, in a cell of her own" (example: Example, size: u8, stores: u16) {
  bees = Colony { ..example.colony(size: size), stores }
  placed = place_workers(bees)
  expect Job.all.all(job => placed.count(bee => bee.job == job) == bees.count(job))
  expect Set.of(placed.map(bee => bee.cell) + honey(bees)).size == Int(size) + honey(bees).size
}

test "bees hang under the comb only when it's overfull" {
  (roomy, packed) = (Example.content.colony(), Example.crowded.colony())
  expect place_workers(roomy).all(bee => bee.cell.row < 8)
  expect place_workers(packed).count(bee => bee.cell.row >= 4) == 120 + 24 - 100
}
