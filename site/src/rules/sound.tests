import ./examples { Example }
import ./jobs { Job, Worker }

fn layers_heard(sound: Sound) -> Text {
  heard = Layer.all.filter(layer => sound.voices(layer) > 0)
  heard.map(layer => "{sound.voices(layer)} {layer.name}").join(", ")
}

fn sound_of(example: Example) -> Sound { Sound.of(example.colony()) }

test "hunger, heat and swarming each add layers of their own" {
  expect layers_heard(sound_of(:content)) == "5 nursing, 6 foraging, 3 dancing"
  expect layers_heard(sound_of(:hungry)) == "5 nursing, 5 foraging, 3 dancing, 8 begging"
  expect layers_heard(sound_of(:hot)) == "5 nursing, 3 foraging, 3 dancing, 9 fanning"
  expect layers_heard(sound_of(:swarming))
    == "10 idling, 5 nursing, 2 foraging, 3 dancing, 1 piping, 8 rearing"
}

expect layers_heard(sound_of(:hungry).only(:begging)) == "8 begging"

fn sound_of_just(count: Size, job: Job) -> Sound {
  Sound.of(Colony {
    ..Example.content.colony(),
    workers: List.filled(count, Worker { age: 0, job }),
  })
}

test "sixty workers at one job sound in its layer alone, and guards are silent until a knock" {
  expect Job.all.map(job => layers_heard(sound_of_just(60, job))) == [
    "", "30 rearing", "20 idling", "30 begging", "15 fanning", "10 warming", "6 nursing",
    "30 dancing", "5 foraging", "6 searching",
  ]
}

test "a warning is audible from eight voices of growl, or five of ticking" {
  count = each(0..=30)
  (growl, ticking) = (sound_of_just(count, :idling), sound_of_just(count, :rearing))
  expect growl.tells_of_crowding() == (growl.voices(:idling) >= 8) and not growl.tells_of_rearing()
  expect ticking.tells_of_rearing() == (ticking.voices(:rearing) >= 5)
    and not ticking.tells_of_crowding()
}

test "an empty hive is silent, even when it's knocked or has ripe queen cells" {
  empty = each(Example.all).colony(size: 0)
  expect layers_heard(Sound.of(empty)) == "" and Roar.of(empty).voices == 0
}

test "the roar lingers as the stores run down" {
  stocked =
    [0, 119, 120, 360, 600, 5000].map(stores => Colony { ..Example.content.colony(), stores })
  expect stocked.map(bees => Roar.of(bees).tenths_to_settle) == [50, 50, 42, 26, 10, 10]
}
