import ./diary { Diary }
import ./fixtures { newborn, nights, restless_season, season_on, usual_seed }
import ./jobs { Job }
import ./sound { Layer, Sound }
import ./waste

fn after(moves: [Move], seed: u32 = usual_seed) -> Season { Diary(seed, moves: moves).replay() }

fn is_only_listening(move: Move) -> Bool { move is :tend(_, :listen | :knock) }

// Ends the day after each of these, and then plays out the season.
fn spread_over_a_season(days: [List<Move>]) -> List<Move> {
  days.flat_map(moves => moves + [Move.end_day]) + nights(season_days)
}

test "a season turns out the same with every listen and knock left out" (
  seed: u32,
  days: List<List<Move>>,
) {
  moves = spread_over_a_season(days)
  unheard = moves.filter(move => not is_only_listening(move))
  expect after(moves, seed: seed).hives == after(unheard, seed: seed).hives
}

test "whatever the keeper does, the supplies add up and there's one parasol" (
  seed: u32,
  days: List<List<Move>>,
) {
  season = after(spread_over_a_season(days), seed: seed)
  expect season.hives.sum(kept => kept.bees.boxes) + season.boxes_left == 3 * 2 + 4
  expect season.hives.count(kept => kept.bees.is_shaded) <= 1
  expect season.hives.all(kept => kept.recordings.size == 24 and kept.bees.stores >= 0)
}

// This goes by the head count, in case bees could vanish without its being called a swarm.
test "bees never go missing without a warning" (seed: u32, days: List<List<Move>>) {
  for kept in after(spread_over_a_season(days), seed: seed).hives {
    for day in 1..season_days {
      (before, since) = (kept.recordings[day - 1].morning, kept.recordings[day].morning)
      heard = Sound.of(before)
      oldest = before.workers.count(worker => worker.age == colony.lifespan - 1)
      are_missing = since.workers.size < before.workers.size - oldest
      expect not are_missing or heard.voices(:begging) > 0 or heard.voices(:piping) > 0
    }
  }
}

test "a deed that's done twice in a day counts once" {
  move = Move.tend(:alder, each(Deed.feed, Deed.add_box, Deed.knock, Deed.open))
  expect after([move, move]) == after([move])
}

test "the syrup and the boxes run out" {
  fed = after(Name.all.map(name => Move.tend(name, :feed)) + [Move.end_day])
  expect fed.refusal(:alder, :feed) == :no_syrup
  raised = after(
    Name.all.map(name => Move.tend(name, :add_box)) + [Move.end_day, Move.tend(:alder, :add_box)]
  )
  expect raised.refusal(:clover, :add_box) == :no_boxes
}

test "a hive can't be stacked past four boxes" {
  season = after([:tend(:alder, :add_box), :end_day, :tend(:alder, :add_box), :end_day])
  expect season.refusal(:alder, :add_box) == :too_tall
}

test "queen cells can only be cut from an open hive that has some" {
  expect after([]).refusal(:alder, :cut_cells) == :not_open
  expect after([:tend(:alder, :open)]).refusal(:alder, :cut_cells) == :no_cells
}

test "the parasol can go back to where it was" {
  season = after([:tend(:alder, :shade), :tend(:clover, :shade), :tend(:alder, :shade)])
  expect season.hives.map(kept => kept.bees.is_shaded) == [true, false, false]
}

test "nothing can be done once the season is over" (move: Move) {
  whole = spread_over_a_season([])
  expect after(whole + [move]) == after(whole)
}

// What a keeper would do who knows nothing but the sound.
fn deeds_by_ear(heard: Sound) -> List<Deed> {
  rules: List<(Layer, Int, Deed)> = [
    (:begging, 4, :feed),
    (:rearing, 1, :add_box),
    (:fanning, 8, :shade),
    (:piping, 2, :open),
    (:piping, 2, :cut_cells),
  ]

  rules.filter(((layer, voices, _)) => heard.voices(layer) >= voices).map(rule => rule.2)
}

fn kept_by_ear(seed: u32) -> Season {
  var season = Season(seed, rulebook.newest)
  while not season.is_over() {
    for name in Name.all {
      for deed in deeds_by_ear(Sound.of(season.hive(name).bees)) { season.play(:tend(name, deed)) }
    }

    season.play(:end_day)
  }

  season
}

test "the sound is enough to keep bees well, and they need keeping" {
  seed = u32(each(0..30))
  (kept, neglected) = (kept_by_ear(seed), after(spread_over_a_season([]), seed: seed))
  expect kept.hives.all(one => one.swarms() == 0)
  expect neglected.hives.any(one => one.swarms() > 0 or one.starved() > 0)
  expect kept.hives.sum(one => one.bees.stores) > neglected.hives.sum(one => one.bees.stores)
}

// The order in which a colony fills its jobs, written out apart from the code's.
const most_urgent_first: List<Job> = [
  :searching, :guarding, :rearing, :idling, :begging, :fanning, :warming, :nursing, :dancing,
  :foraging,
]

// Searching comes first, so a small queenless colony may have nobody left for a job. It had
// somebody if any worker does that job, or a less urgent one.
fn can_spare(bees: Colony, job: Job) -> Bool {
  rank = most_urgent_first.find(job) else panic("every job has its place")
  bees.has_queen() or bees.workers.any(bee => most_urgent_first[rank..].has(bee.job))
}

test "on any morning, hunger, heat and queen cells can each be heard, and no trouble is faked" (
  seed: u32,
  days: List<List<Move>>,
) {
  for kept in after(spread_over_a_season(days), seed: seed).hives {
    for recording in kept.recordings {
      (bees, heard) = (recording.morning, Sound.of(recording.morning))
      if not bees.is_alive() { continue }
      expect (heard.voices(:begging) > 0) == (bees.days_of_food() < 2 and can_spare(bees, :begging))
      expect (heard.voices(:rearing) > 0) == (bees.has_cells() and can_spare(bees, :rearing))
      expect heard.voices(:fanning) > 0 or bees.temperature() <= 35 or not can_spare(bees, :fanning)
      expect heard.voices(:fanning) == 0 or heard.voices(:warming) == 0
      expect (heard.voices(:idling) > 0) == (bees.percent_full() > 88 and can_spare(bees, :idling))
    }
  }
}

// How many hatch in a hive that's left alone until that day, and how many workers it then has.
fn brood_and_workers(
  name: Name,
  day: Int,
  deeds: [Deed],
  rules: Rules = rulebook.newest,
) -> (Int, Int) {
  bees =
    season_on(day + 1, rules: rules, deeds: deeds.map(deed => (day, name, deed))).hive(name).bees
  (newborn(bees), bees.workers.size)
}

test "a look inside costs brood in a hive that's too hot and has nothing to gather" {
  alder = season_on(13).hive(:alder).bees
  expect (alder.workers.size, alder.temperature(), alder.eggs_per_day) == (96, 37, 9)
  expect brood_and_workers(:alder, 13, []) == (4, 100)
  expect brood_and_workers(:alder, 13, [:open]) == (2, 98)
}

test "shade cures the heat, before a look or after it" {
  expect brood_and_workers(:alder, 13, [:shade, :open]) == (4, 100)
  expect brood_and_workers(:alder, 13, [:open, :shade]) == (4, 100)
  expect brood_and_workers(:alder, 13, [:shade]) == (9, 105)
}

test "a look costs a hive that isn't too hot just one half" {
  expect brood_and_workers(:clover, 13, [], rules: :second).1 == 184
  expect brood_and_workers(:clover, 13, [:open], rules: :second).1 == 178
  expect brood_and_workers(:clover, 13, []).0 == 11
  expect brood_and_workers(:clover, 13, [:open]).0 == 5
}

test "hunger, heat and a look each take their half" {
  expect brood_and_workers(:alder, 17, [], rules: :second) == (2, 101)
  expect brood_and_workers(:alder, 17, [:open], rules: :second) == (1, 100)
}

fn next_morning(dawn: Season, moves: [Move], name: Name) -> Colony {
  var season = copy dawn
  for move in moves { season.play(move) }
  season.play(:end_day)
  season.hive(name).bees
}

// The proof is of a look that's the day's last deed.
test "whatever is done before it or after it, a look halves that night's brood" {
  set_time_limit(120s)
  seed = u32(each(0..20))
  var season = Season(seed, rulebook.newest)
  var today = List<Move>()
  for next in restless_season(seed) {
    if next != :end_day {
      today.push(next)
      continue
    }

    for name in Name.all {
      look = Move.tend(name, :open)
      at_dawn = season.hive(name).bees
      is_starving = at_dawn.stores < at_dawn.workers.size
      others = today.filter(move => move != look)
      half = newborn(next_morning(season, others, name)) / 2
      for at in 0..=others.size {
        bees = next_morning(season, others[..at] + [look] + others[at..], name)
        expect newborn(bees) == half or (not bees.is_alive() and is_starving)
      }
    }

    for move in today + [next] { season.play(move) }
    today.clear()
  }
}

test "a look can be the end of a starving colony, and then none of its brood hatches" {
  look: List<Move> = [:tend(:alder, :open), :end_day]
  dawn = after(look + look + look)
  expect newborn(next_morning(dawn, [], :alder)) == 4
  expect not next_morning(dawn, [:tend(:alder, :open)], :alder).is_alive()
}

test "on day 1 of any season just one hive whimpers, with a day's food, until it's fed" (
  seed: u32,
) {
  dawn = after([], seed: seed)
  whimpering = Name.all.filter(name => Sound.of(dawn.hive(name).bees).voices(:begging) > 0)
  expect whimpering.size == 1
  hungry = whimpering[0]
  expect Roar.of(dawn.hive(hungry).bees).tenths_to_settle == 42
  expect waste.warning(dawn, hungry, :feed) is none
  expect Sound.of(after([:tend(hungry, :feed)], seed: seed).hive(hungry).bees).voices(:begging) == 0
}
