import ./examples { Example }
import ./fixtures { newborn }
import ./rulebook

fn wait_nights(edit hive: Hive, nights: Int) {
  for _ in 0..nights {
    hive.pass_night(Weather { bloom: :apple, sky: :cloud, air: 20 }, rulebook.newest)
  }
}

fn crowded_for(nights: Int) -> Hive {
  var hive = Hive(Example.crowded.colony())
  wait_nights(edit hive, nights)
  hive
}

test "a crowded colony growls, then ticks, then pipes, and then swarms" {
  hive = crowded_for(5)
  heard = hive.recordings.map(day => Sound.of(day.morning))
  expect heard.all(sound => sound.tells_of_crowding())
  expect heard.map(sound => sound.tells_of_rearing()) == [false, true, true, true, true]
  expect heard.map(sound => sound.voices(:piping)) == [0, 0, 0, 1, 2]
  expect hive.recordings.map(day => day.outcome.has_swarmed) == [false, false, false, false, true]
}

test "space prevents a swarm only if it comes before the piping" {
  nights = each(0..=4)
  var hive = crowded_for(nights)
  hive.receive(:add_box)
  wait_nights(edit hive, 5 - nights)
  expect hive.swarms() == if nights < 3 { 0 } else { 1 }
}

test "cutting the cells out stops a swarm on its last day, but a crowded colony starts again" {
  var hive = crowded_for(4)
  hive.receive(:open)
  hive.receive(:cut_cells)
  wait_nights(edit hive, 4)
  expect hive.swarms() == 0
  wait_nights(edit hive, 1)
  expect hive.swarms() == 1
}

test "a recording is of the morning, before the keeper did anything" {
  var hive = Hive(Example.hungry.colony())
  hive.receive(:feed)
  expect hive.this_morning.is_hungry()
  wait_nights(edit hive, 1)
  expect hive.recordings[0].morning.is_hungry() and not hive.this_morning.is_hungry()
}

// A crowded hive on the morning after its queen has died, with swarm cells that were that old.
fn bereft(viability: Viability, swarm_cell_age: Int = 0) -> Hive {
  var hive = crowded_for(swarm_cell_age)
  hive.pass_night(hive.bees.weather, rulebook.newest, loss: viability)
  hive
}

fn voices_by_day(hive: Hive, layer: sound.Layer) -> List<Int> {
  hive.recordings[1..].map(day => Int(Sound.of(day.morning).voices(layer)))
}

test "emergency cells tick for six days, and only living ones toot and leave a queen" {
  viability = each(Viability.all)
  var hive = bereft(viability)
  wait_nights(edit hive, 7)
  expect voices_by_day(hive, :rearing) == [6, 6, 6, 6, 6, 6, 0]
  expect voices_by_day(hive, :piping)
    == if viability == :living { [0, 0, 0, 0, 1, 1, 0] } else { [0, 0, 0, 0, 0, 0, 0] }
  expect voices_by_day(hive, :searching).count(voices => voices > 0)
    == if viability == :living { 6 } else { 7 }
  expect newborn(hive.bees) == if viability == :living { 10 } else { 0 }
}

test "a look holds emergency cells back a day, even on their last" {
  days_before = each(0..6)
  var hive = bereft(:living)
  wait_nights(edit hive, days_before)
  hive.receive(:open)
  wait_nights(edit hive, 6 - days_before)
  expect hive.bees.succession == :emergency_cells(:living, 6)
  wait_nights(edit hive, 1)
  expect hive.bees.has_queen() and newborn(hive.bees) == 0
}

test "the queen dies after the night's swarm and brood, and any swarm cells go with her" {
  age = each(0..=4)
  var hive = bereft(each(Viability.all), swarm_cell_age: age)
  expect newborn(hive.bees) == 10
  for _ in 0..6 {
    expect hive.bees.succession is not :swarm_cells(_)
    wait_nights(edit hive, 1)
    expect newborn(hive.bees) == 0
  }

  expect hive.bees.succession is not :swarm_cells(_)
    and hive.swarms() == if age == 4 { 1 } else { 0 }
}

test "emergency cells that are cut out are never built again" {
  var hive = bereft(:living)
  hive.receive(:cut_cells)
  wait_nights(edit hive, 10)
  expect hive.bees.succession == :no_queen_or_cells
    and voices_by_day(hive, :rearing)[1..].sum() == 0
}

test "a dead hive builds no emergency cells" {
  var hive = Hive(Example.content.colony(size: 0))
  hive.pass_night(hive.bees.weather, rulebook.newest, loss: each(Viability.all))
  expect not hive.bees.has_cells()
}
