// A whole game: three hives, the keeper's supplies, and the moves that the keeper can make.
import json { Json }
import random

import ./colony { Colony }
import ./hive { Hive }
import ./losses
import ./night
import ./rulebook { Rules }
import ./sound { Roar }
import ./weather { Weather, season_days }

part proofs/listening
part proofs/looking

pub const jars_of_syrup = 3
pub const spare_boxes = 4

pub table Name | label: Str {
  alder        | "Alder"
  bramble      | "Bramble"
  clover       | "Clover"
}

pub type Deed = listen | knock | feed | add_box | shade | open | cut_cells | give_queen
pub type Move = tend(name: Name, deed: Deed) | end_day
pub Move is Json

pub type Refusal =
  | season_over
  | done_today
  | no_bees
  | no_syrup
  | no_boxes
  | too_tall
  | already_shaded
  | not_open
  | no_cells
  | no_spare_queen

// What the keeper did at one hive on one day.
pub data Visit { deeds: List<Deed> = [], roar_when_knocked: Roar? = none }

pub type Day = Int where 0 <= it <= season_days

pub type Season {
  pub readonly rules: Rules,
  pub readonly day: Day = 0,
  pub readonly syrup_left: Size = jars_of_syrup,
  pub readonly boxes_left: Size = spare_boxes,
  pub readonly has_spare_queen: Bool,
  pub readonly forecast: List<Weather>,
  seed: u32,
  hives: [Hive; 3],
  // The keeper's notes are kept apart from the hives, which never see them.
  visits: Map<(Int, Name), Visit> = Map(),
}
  // Each hive has one recording for each day that has ended, so a day's number finds its recording.
  claim every kept in @hives { kept.recordings.size == @day }
  // An older season has no spare queen, and never loses one.
  claim if @rules is :first | :second {
    not @has_spare_queen and every kept in @hives { colony.is_queenright(kept.bees) }
  }

// Each season has one prolific queen, one light larder and one sun trap, and they may fall to any
// of the hives.
pub fn Season.new(seed: u32, rules: Rules) -> Season {
  var rng = random.new(seed)
  forecast = weather.forecast(edit rng)
  eggs = rng.sample<Size>([9, 11, 14], 3)
  stores = rng.sample([150, 480, 800], 3)
  sun_traps = rng.sample([2, 5, 9], 3)
  hives = List.filled_by(3, i => Hive(Colony {
    workers: colony.mixed_workers(100 + 3 * eggs[i]),
    stores: stores[i],
    eggs_per_day: eggs[i],
    sun_trap: sun_traps[i],
    weather: forecast[0],
  }))

  Season {
    rules,
    has_spare_queen: rules.has_losses(),
    forecast,
    seed,
    hives: [hives[0], hives[1], hives[2]],
  }
}

pub fn Season.hive(self, name: Name) -> read Hive { @hives[Int(name)] }
pub fn Season.is_over(self) -> Bool { @day == season_days }
pub fn Season.weather(self) -> Weather { @weather_on(@day) }
fn Season.weather_on(self, day: Day) -> Weather { @forecast[min(day, season_days - 1)] }
pub fn Season.visit(self, day: Int, name: Name) -> Visit { @visits.get((day, name)) else Visit {} }

// Until the harvest, the keeper knows a colony's past only for the days when she looked inside.
pub fn Season.is_truth_known(self, day: Int, name: Name) -> Bool {
  @is_over() or @visit(day, name).deeds.has(:open)
}

// Why a deed can't be done now, or none if it can.
pub fn Season.refusal(self, name: Name, deed: Deed) -> Refusal? {
  bees = @hive(name).bees
  if @is_over() { return :season_over }

  // Only the parasol can go back and forth.
  if deed != :shade and @visit(@day, name).deeds.has(deed) { return :done_today }
  match deed {
    :feed | :add_box | :give_queen if not bees.is_alive() => :no_bees
    :feed if @syrup_left == 0 => :no_syrup
    :add_box if @boxes_left == 0 => :no_boxes
    :add_box if bees.boxes == colony.max_boxes => :too_tall
    :shade if bees.is_shaded => :already_shaded
    :cut_cells if not bees.was_opened => :not_open
    :cut_cells if not bees.has_cells() => :no_cells
    :give_queen if not @has_spare_queen => :no_spare_queen
    else => none
  }
}

// A move that isn't allowed does nothing.
pub fn Season.play(edit self, move: Move) {
  claim @rules == old @rules

  // Listening never changes a hive, and nor does a knock. They only add to the keeper's notes.
  claim if move is :tend(_, :listen | :knock) {
    identical(self, Season { ..old self, visits: @visits })
  }

  // A knock is answered by that hive's own guards.
  claim if move is :tend(name, :knock) and old @refusal(name, :knock) is none {
    @visit(@day, name).roar_when_knocked == Roar.of(@hive(name).bees)
  }

  // A hive is opened by a look inside it, and by nothing else.
  claim if move is :tend(name, deed) {
    every other: Name {
      @hive(other).bees.was_opened
        == (old @hive(other).bees.was_opened
          or (other == name and deed == :open and old @refusal(name, deed) is none))
    }
  }

  // Only the parasol, which has to come from somewhere, touches the other hives.
  claim if move is :tend(name, deed) and deed != :shade {
    every other: Name { other == name or identical(@hive(other), old @hive(other)) }
  }

  // Nothing is recorded but each hive's own morning, when the day ends, and nothing is rewritten.
  claim @day == old @day + if move == :end_day and not old @is_over() { 1 } else { 0 }
  claim every name: Name {
    identical(@hive(name).recordings[..old @day], (old @hive(name).recordings)[..])
      and identical(morning_of(@hive(name), old @day), old @hive(name).this_morning)
  }

  // Each night's brood goes by the season's own rules.
  claim if move == :end_day and not old @is_over() {
    every name: Name {
      not @hive(name).bees.is_alive()
        or colony.newborn(@hive(name).bees.workers)
          == night.eggs_hatched(old @hive(name).bees, @rules)
    }
  }

  // There's one spare queen. She goes to the hive that's named, and doesn't come back.
  spec is_given = move is :tend(name, :give_queen) and old @refusal(name, :give_queen) is none
  claim @has_spare_queen == (old @has_spare_queen and not is_given)
  claim if move is :tend(name, _) {
    every other: Name {
      @hive(other).bees.has_cage
        == (old @hive(other).bees.has_cage or (other == name and is_given and old @has_spare_queen))
    }
  }

  // A living colony wakes with a queen just when one is due, and it wasn't the night of its loss.
  claim if move == :end_day and not old @is_over() {
    every name: Name {
      not @hive(name).bees.is_alive()
        or colony.is_queenright(@hive(name).bees)
          == (night.will_have_queen(old @hive(name).bees)
            and losses.on_night(@seed, @rules, Int(name), @day) is none)
    }
  }

  match move {
    :tend(name, deed) => if @refusal(name, deed) is none { @tend(name, deed) }
    :end_day => if not @is_over() { @end_day() }
  }
}

spec fn morning_of(kept: Hive, day: Day) -> Colony {
  if day < kept.recordings.size { kept.recordings[day].morning } else { kept.this_morning }
}

fn Season.tend(edit self, name: Name, deed: Deed) {
  // The notes gain just this deed, at this hive, today.
  claim every day: Day, noted: Name, done: Deed {
    @visit(day, noted).deeds.has(done)
      == (old @visit(day, noted).deeds.has(done)
        or (day == @day and noted == name and done == deed))
  }

  edit visit = @visits.get_or_insert((@day, name), Visit {})
  if not visit.deeds.has(deed) { visit.deeds.push(deed) }
  at = Int(name)
  match deed {
    :listen => {}
    :knock => visit.roar_when_knocked = Roar.of(@hives[at].bees)
    :feed => {
      @syrup_left -= 1
      @hives[at].receive(:feed)
    }
    :add_box => {
      @boxes_left -= 1
      @hives[at].receive(:add_box)
    }
    :shade => move_parasol(edit @hives, at)
    :open => @hives[at].receive(:open)
    :cut_cells => @hives[at].receive(:cut_cells)
    :give_queen => {
      @has_spare_queen = false
      @hives[at].receive(:give_queen)
    }
  }
}

fn move_parasol(edit hives: [Hive; 3], to: Int) {
  for i in 0..3 {
    hives[i].receive(if i == to { :shade } else { :unshade })
  }
}

fn Season.end_day(edit self) {
  tomorrow = @weather_on(@day + 1)
  @day += 1
  pass_night(edit @hives, tomorrow, @rules, @seed, @day)
}

fn pass_night(edit hives: [Hive; 3], tomorrow: Weather, rules: Rules, seed: u32, day: Day) {
  for i in 0..3 {
    hives[i].pass_night(tomorrow, rules, loss: losses.on_night(seed, rules, i, day))
  }
}
