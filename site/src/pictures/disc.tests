test "time runs clockwise from the top, as the needle does" {
  expect point(0.5, 100.0) == "50 -86.6"
  expect point(2.0, 100.0) == "86.6 50"
}

test "each layer has a ring of its own, between the hub and the rim" {
  rising = Layer.all.sorted_by(layer => score.timbre(layer).pitch.to_int_clamped())
  radii = [17.0] + rising.map(ring_of) + [150.0]
  for ring in 1..radii.size { expect radii[ring] > radii[ring - 1] + 8.0 }
}
