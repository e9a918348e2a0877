import random

import ./colony { Colony }
import ./fixtures { harvest_day, newborn, roll_call, season_on }
import ./harvest
import ./season { Deed, Name, Season }
import ./sound { Layer, Sound }

fn morning(season: Season, name: Name, day: Int) -> Colony {
  season.hive(name).recordings[day - 1].morning
}

fn days_of(layer: Layer, season: Season, name: Name) -> List<Int> {
  days(1, 24).filter(day => Sound.of(morning(season, name, day)).voices(layer) > 0)
}

fn days(from: Int, to: Int) -> List<Int> { List.filled_by(to - from + 1, at => from + at) }

fn losses_in(seed: u32, rules: Rules) -> List<(Int, Name, Viability)> {
  days(1, 24).flat_map(
    day => Name.all.filter_map(
      name => on_night(seed, rules, Int(name), day).map(viability => (day, name, viability))
    )
  )
}

test "the seed says which hives lose their queens, when, and whose cells are dead" {
  expect losses_in(0, :third) == [(2, :alder, :dead), (8, :bramble, :living)]
  expect losses_in(5, :third) == [(2, :clover, :living), (13, :alder, :dead)]
  expect losses_in(34, :third) == [(6, :bramble, :dead), (14, :clover, :living)]
  expect losses_in(u32.max_value(), :third) == [(2, :alder, :living), (11, :bramble, :dead)]
}

test "a season has two losses, in different hives, and just one has dead cells" (seed: u32) {
  expect losses_in(seed, :third) is [first, second] and first.1 != second.1 and first.2 != second.2
  expect losses_in(seed, :first).is_empty() and losses_in(seed, :second).is_empty()
}

test "the losses change neither the weather nor the starting colonies" (seed: u32) {
  (before, since) = (Season(seed, :second), Season(seed, :third))
  expect before.forecast == since.forecast
  expect Name.all.all(name => before.hive(name) == since.hive(name))
}

test "in season 5, Clover rears a new queen by itself" {
  season = season_on(harvest_day)
  expect roll_call(morning(season, :clover, 3))
    == "8 guarding, 12 rearing, 2 dancing, 49 foraging, 71 searching"
  expect Sound.of(morning(season, :clover, 3)).voices(:searching) == 8
  expect [3, 4, 9].map(day => morning(season, :clover, day).workers.size) == [142, 136, 102]
  expect days_of(:searching, season, :clover) == days(3, 8)
  expect days_of(:rearing, season, :clover).filter(day => day <= 9) == days(3, 8)
  expect days_of(:piping, season, :clover).filter(day => day <= 9) == [7, 8]
  expect morning(season, :clover, 9).has_queen() and morning(season, :clover, 9).is_hungry()
  expect newborn(morning(season, :clover, 10)) == 5 and season.hive(:clover).swarms() == 0
}

test "a look inside Clover puts off its toots and its queen by a day" {
  season = season_on(harvest_day, deeds: [(3, :clover, :open)])
  expect days_of(:piping, season, :clover) == [8, 9]
  expect days_of(:searching, season, :clover) == days(3, 9)
  expect morning(season, :clover, 10).has_queen()
}

test "Alder's dead cells tick for six days and never toot, and it moans to the end" {
  season = season_on(harvest_day, deeds: [(17, :alder, :feed)])
  expect days_of(:searching, season, :alder) == days(14, 24)
  expect days_of(:rearing, season, :alder) == days(14, 19)
  expect days_of(:piping, season, :alder).is_empty()
  alder = season.hive(:alder).bees
  expect (alder.workers.size, alder.stores, alder.has_queen()) == (46, 539, false)
}

test "a colony whose cells are cut out moans without ticking, and never raises a queen" {
  season = season_on(harvest_day, deeds: [(3, :clover, :open), (3, :clover, :cut_cells)])
  expect days_of(:rearing, season, :clover) == [3] and days_of(:searching, season, :clover).has(4)
  expect not days(3, 24).any(day => morning(season, :clover, day).has_queen())
}

test "a queen who dies on the eve of a swarm calls it off" {
  season = season_on(harvest_day, seed: 4)
  expect morning(season, :clover, 12).succession == :swarm_cells(3)
    and days_of(:piping, season, :clover).has(12)
  (bees, heard) = (morning(season, :clover, 13), Sound.of(morning(season, :clover, 13)))
  expect bees.workers.size == 207 and heard.voices(:piping) == 0
  expect [Layer.searching, :idling, :rearing].all(layer => heard.voices(layer) > 0)
  expect season.hive(:clover).swarms() == 0
}

test "a colony can swarm and then lose its queen in one night" {
  season = season_on(harvest_day, seed: 10)
  bees = morning(season, :clover, 12)
  expect season.hive(:clover).recordings[10].outcome.has_swarmed
  expect (bees.workers.size, newborn(bees), bees.count(:searching)) == (112, 14, 56)
}

test "a queenless colony dwindles to nothing, with food to spare" {
  season = season_on(harvest_day, seed: 20)
  expect days_of(:searching, season, :clover) == days(3, 22)
  expect morning(season, :clover, 22).workers.size == 9
  expect Sound.of(morning(season, :clover, 22)).voices(:searching) == 1
  expect Layer.all.all(layer => Sound.of(morning(season, :clover, 23)).voices(layer) == 0)
  expect season.hive(:clover).bees.stores == 906
}

test "Alder accepts the spare queen in place of its dead cells" {
  season = season_on(harvest_day, deeds: [(14, :alder, :give_queen)])
  bees = morning(season, :alder, 15)
  expect (bees.has_queen(), bees.workers.size, bees.count(:nursing)) == (true, 100, 35)
  expect days_of(:searching, season, :alder) == [14] and days_of(:rearing, season, :alder) == [14]
  expect (newborn(bees), bees.is_hot(), newborn(morning(season, :alder, 16))) == (0, true, 4)
  expect (harvest.jars(season), harvest.jars_if_left_alone(5, season.rules)) == (13, 12)
}

test "a colony with living cells kills the spare, as does one with a queen, even on her last night" {
  (day, name) = each((3, Name.clover), (8, Name.clover), (1, Name.bramble), (13, Name.alder))
  (season, alone) =
    (season_on(harvest_day, deeds: [(day, name, :give_queen)]), season_on(harvest_day))
  expect Name.all.all(each_name => season.hive(each_name) == alone.hive(each_name))
  expect not season.has_spare_queen
}

test "a colony whose living cells are cut out accepts her, whichever was done first" {
  order = each<List<Deed>>(
    [:give_queen, :open, :cut_cells],
    [:open, :give_queen, :cut_cells],
    [:open, :cut_cells, :give_queen],
  )
  season = season_on(harvest_day, deeds: order.map(deed => (3, Name.clover, deed)))
  expect morning(season, :clover, 4).has_queen() and morning(season, :clover, 5).workers.size == 134
}

test "a colony accepts her after its dead cells have gone" {
  season = season_on(harvest_day, seed: 20, deeds: [(12, :clover, :give_queen)])
  expect days_of(:searching, season, :clover) == days(3, 12)
}

test "there's one spare queen, for a living hive, and none in an older season" {
  expect season_on(23, seed: 20).refusal(:clover, :give_queen) == :no_bees
  var season = Season(5, :third)
  season.play(:tend(:bramble, :give_queen))
  expect not season.hive(:bramble).bees.was_opened
  expect season.refusal(:alder, :give_queen) == :no_spare_queen
  season.play(:end_day)
  expect season.refusal(:bramble, :give_queen) == :no_spare_queen
  expect Season(5, each(Rules.first, Rules.second)).refusal(:alder, :give_queen) == :no_spare_queen
}

// One hive's queen, as README.md's "Losing a queen" tells it. This shares nothing with the code
// that it checks. The cells' age is 0 if there are none.
data Model { has_queen: Bool = true, age: Int = 0, are_alive: Bool = false }

fn Model.pass_day(edit self, deeds: [Deed]) {
  if deeds.has(:cut_cells) { @age = 0 }
  has_living_cells = @age > 0 and @are_alive
  if deeds.has(:give_queen) and not @has_queen and not has_living_cells {
    (@has_queen, @age) = (true, 0)
  }

  if @age > 0 and not deeds.has(:open) { @age += 1 }
  if @age == 7 { (@has_queen, @age) = (@are_alive, 0) }
}

// A few deeds a day in any order. The queen is offered from a day that's drawn, or she'd always be
// spent before the first loss.
fn restless_deeds(seed: u32) -> List<(Int, Name, Deed)> {
  var rng = random.new(seed)
  offered_from = 3 + rng.below(14)
  days(1, 24)
    .flat_map(
      day => List.filled_by(
        rng.below(9),
        _ => (day, Name.all[rng.below(3)], Deed.all[rng.below(Deed.all.size)]),
      )
    )
    .filter(((day, _, deed)) => deed != :give_queen or day >= offered_from)
}

// The pattern of losses comes round every 210 seeds.
test "whatever the keeper does, queens come and go as a plain model says, and it's heard" {
  set_time_limit(120s)
  seed = each(0..210)
  season = season_on(harvest_day, seed: u32(seed), deeds: restless_deeds(u32(seed)))
  for name in Name.all {
    var model = Model {}
    mornings = season.hive(name).recordings.map(day => day.morning) + [season.hive(name).bees]
    for day in 1..=24 {
      if not model.has_queen {
        expect newborn(mornings[day]) == 0
        expect not season.hive(name).recordings[day - 1].outcome.has_swarmed
      }

      model.pass_day(season.visit(day - 1, name).deeds)
      if Int(name) == seed % 3 and day == 2 + seed % 5 {
        model = Model { has_queen: false, age: 1, are_alive: seed % 2 == 1 }
      } else if Int(name) == (seed + 1) % 3 and day == 8 + seed % 7 {
        model = Model { has_queen: false, age: 1, are_alive: seed % 2 == 0 }
      }

      (bees, heard) = (mornings[day], Sound.of(mornings[day]))
      if not bees.is_alive() { break }
      expect bees.has_queen() == model.has_queen
      expect bees.count(:searching) == if model.has_queen { 0 } else { (bees.workers.size + 1) / 2 }
      if model.has_queen { continue }
      spare_hands = bees.workers.size - bees.count(:searching) - bees.count(:guarding)
      expect bees.count(:rearing) == if model.age > 0 { min(12, spare_hands) } else { 0 }
      expect heard.voices(:piping) == if model.are_alive and model.age >= 5 { 1 } else { 0 }
      expect heard.voices(:nursing) == 0 and bees.succession is not :swarm_cells(_)
    }
  }
}
