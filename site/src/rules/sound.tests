import ./examples { Example }

fn layers_heard(sound: Sound) -> Text {
  heard = Layer.all.filter(layer => sound.voices(layer) > 0)
  heard.map(layer => "{sound.voices(layer)} {layer.name}").join(", ")
}

fn sound_of(example: Example) -> Sound { Sound.of(example.colony()) }

test "hunger, heat and swarming each add layers of their own" {
  expect layers_heard(sound_of(:content)) == "5 nursing, 6 foraging, 3 dancing"
  expect layers_heard(sound_of(:hungry)) == "5 nursing, 5 foraging, 3 dancing, 8 begging"
  expect layers_heard(sound_of(:hot)) == "5 nursing, 3 foraging, 3 dancing, 9 fanning"
  expect layers_heard(sound_of(:swarming))
    == "10 idling, 5 nursing, 2 foraging, 3 dancing, 1 piping, 8 rearing"
}

expect layers_heard(sound_of(:hungry).only(:begging)) == "8 begging"

test "an empty hive is silent, even when it's knocked or has ripe queen cells" {
  empty = each(Example.all).colony(size: 0)
  expect layers_heard(Sound.of(empty)) == "" and Roar.of(empty).voices == 0
}

test "the roar lingers as the stores run down" {
  stocked =
    [0, 119, 120, 360, 600, 5000].map(stores => Colony { ..Example.content.colony(), stores })
  expect stocked.map(bees => Roar.of(bees).tenths_to_settle) == [50, 50, 42, 26, 10, 10]
}
