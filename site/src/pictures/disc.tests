test "time runs clockwise from the top, as the needle does" {
  expect point(0.5, 100.0) == "50 -86.6"
  expect point(2.0, 100.0) == "86.6 50"
}

test "each layer has a ring of its own, between the hub and the rim" {
  radii = [17.0] + Layer.all.map(layer => radius_of(score.timbre(layer).pitch)) + [150.0]
  for ring in 1..radii.size { expect radii[ring] > radii[ring - 1] + 8.0 }
}
