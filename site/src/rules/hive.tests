import ./examples { Example }
import ./rulebook

fn wait_nights(edit hive: Hive, nights: Int) {
  for _ in 0..nights {
    hive.pass_night(Weather { bloom: :apple, sky: :cloud, air: 20 }, rulebook.newest)
  }
}

fn crowded_for(nights: Int) -> Hive {
  var hive = Hive(Example.crowded.colony())
  wait_nights(edit hive, nights)
  hive
}

test "a crowded colony growls, then ticks, then pipes, and then swarms" {
  hive = crowded_for(5)
  heard = hive.recordings.map(day => Sound.of(day.morning))
  expect heard.all(sound => sound.tells_of_crowding())
  expect heard.map(sound => sound.tells_of_rearing()) == [false, true, true, true, true]
  expect heard.map(sound => sound.voices(:piping)) == [0, 0, 0, 1, 2]
  expect hive.recordings.map(day => day.outcome.has_swarmed) == [false, false, false, false, true]
}

test "space prevents a swarm only if it comes before the piping" {
  nights = each(0..=4)
  var hive = crowded_for(nights)
  hive.receive(:add_box)
  wait_nights(edit hive, 5 - nights)
  expect hive.swarms() == if nights < 3 { 0 } else { 1 }
}

test "cutting the cells out stops a swarm on its last day, but a crowded colony starts again" {
  var hive = crowded_for(4)
  hive.receive(:open)
  hive.receive(:cut_cells)
  wait_nights(edit hive, 4)
  expect hive.swarms() == 0
  wait_nights(edit hive, 1)
  expect hive.swarms() == 1
}

test "a recording is of the morning, before the keeper did anything" {
  var hive = Hive(Example.hungry.colony())
  hive.receive(:feed)
  expect hive.this_morning.is_hungry()
  wait_nights(edit hive, 1)
  expect hive.recordings[0].morning.is_hungry() and not hive.this_morning.is_hungry()
}
