// How long each loud stretch of one note lasts, in hundredths of the note.
fn bursts(layer: Layer) -> List<Int> {
  marks = List.filled_by(100, step => if loudness(layer, F64(step) / 100.0, 0.0) > 0.5 {
    "#"
  } else {
    " "
  })

  marks.join("").words().list().map(burst => Int(burst.size))
}

test "a queen gives one long toot, and then four short ones" {
  lengths = bursts(:piping)
  expect lengths.size == 5 and lengths[1..].all(length => 3 * length < lengths[0])
}

test "a rearer gives three sharp ticks" {
  expect bursts(:rearing).size == 3 and bursts(:rearing).all(length => length < 10)
}

test "every whimper falls" {
  (from, to) = Note { layer: :begging, voice: each(0..8), voices: 8 }.pitches()
  expect to < 0.8 * from
}
