// Plays the page beside a plain list of what the player has asked for.
import random
import test_tabs { BrowserTab, css, open_tab, wait }

import ./audio/speaker { Clip, Speaker }
import ./helpers { FakeSpeaker, hum_of, open_on_day, playing, saved_season }
import ./rules/fixtures { nights, usual_seed }
import ./rules/rulebook
import ./rules/season { Season }

with test_tabs, Speaker = FakeSpeaker {}

table Control | label: Str       | shortcut: Str | deed: Deed {
  knock       | "Knock once"     | "k"           | :knock
  feed        | "Feed"           | "f"           | :feed
  add_space   | "Add space"      | "a"           | :add_box
  shade       | "Shade"          | "s"           | :shade
  give_queen  | "Give the queen" | "q"           | :give_queen
}

type Way = pointer | keyboard

type Gesture =
  | go_to(Name, Way)
  | step_back
  | use(Control, Way)
  | look_inside(Way, cuts: Bool)
  | end_day(Way)
  | browse
  | reload

data Player { tab: BrowserTab, asked: List<Move>, at: Name? = none }

// On day 9 Bramble has queen cells, so there's a use for every deed.
fn Player.new() -> Player { Player { tab: open_on_day(9), asked: nights(8) } }

fn Player.press(self, way: Way, label: Str, shortcut: Str) {
  if way == :keyboard { @tab.press(shortcut) } else if @tab.is_enabled(label) { @tab.click(label) }
}

fn Player.ask(edit self, deed: Deed) {
  if @at is some(name) { @asked.push(:tend(name, deed)) }
}

fn Player.make(edit self, gesture: Gesture) {
  match gesture {
    :go_to(name, way) => if @at != name {
      @press(way, "Listen to {name.label}", "{Int(name) + 1}")
      @at = name
      @ask(:listen)
    }
    :step_back => if @at.take() is some(name) { @tab.click("Listen to {name.label}") }
    :use(control, way) => {
      @press(if @at is none { :keyboard } else { way }, control.label, control.shortcut)
      helpers.insist(@tab)
      @ask(control.deed)
    }
    :look_inside(_, _) if @at is none => @tab.press("l")
    :look_inside(way, cuts) => {
      @press(way, "Look inside", "l")
      @ask(:open)
      if cuts and @tab.is_visible("Cut out the queen cells") {
        @tab.click("Cut out the queen cells")
        helpers.insist(@tab)
        @ask(:cut_cells)
      }

      @press(way, "Close the hive", "escape")
    }
    :end_day(way) => {
      @press(way, "End the day", "e")
      @asked.push(:end_day)
      @ask(:listen)
    }
    :browse => for label in other_screens { @tab.click(label) }
    :reload => {
      helpers.reload(@tab)
      @at = none
    }
  }
}

const other_screens: List<Text> = [
  "Recordings", "Clover, day 3", "Play day by day", "Field guide", "Starving", "Piping queens",
  "Ear test", "Play a colony", "Hot", "Apiary",
]

fn play_along(gestures: [Gesture]) {
  var player = Player()
  for gesture in gestures {
    player.make(gesture)

    // This outlasts a night and the longest roar.
    wait(6s)
    expected = Diary(usual_seed, moves: player.asked).replay()
    expect saved_season(player.tab) == expected
    hums: List<Clip> = if player.at is some(name) { [hum_of(expected.hive(name).bees)] } else { [] }
    expect playing() == hums
  }
}

// Every kind of gesture. The first two are made at no hive, and all the rest are allowed.
fn tour(way: Way) -> List<Gesture> {
  [
    :use(:feed, way),
    :look_inside(way, false),
    :go_to(:bramble, way),
    :use(:knock, way),
    :step_back,
    :go_to(:alder, way),
    :use(:feed, way),
    :browse,
    :go_to(:clover, way),
    :use(:add_space, way),
    :use(:shade, way),
    :use(:give_queen, way),
    :go_to(:bramble, way),
    :look_inside(way, false),
    :end_day(way),
    :look_inside(way, true),
    :reload,
    :end_day(way),
  ]
}

test "each control does its own deed to its own hive, and nothing more" {
  play_along(tour(each(Way.all)))
}

// Opening the page is the slow part, so this takes a few long walks and not many short ones.
test "in a shuffled order too, the page saves just what was asked, and plays the right hive" {
  set_time_limit(120s)
  var rng = random.new(u32(each(0..8)))
  var gestures = tour(:pointer) + tour(:keyboard)
  rng.shuffle(edit gestures)
  play_along(gestures)
}

test "once the day has been ended, no control adds to it, and they all work again at dawn" {
  set_time_limit(120s)
  way = each(Way.all)
  var player = Player()
  player.make(:go_to(:bramble, way))
  player.make(:end_day(way))
  for control in Control.all { player.press(way, control.label, control.shortcut) }
  expect not player.tab.is_visible("Do it anyway")
  player.press(way, "Look inside", "l")
  wait(1s)
  expect saved_season(player.tab) == Diary(usual_seed, moves: player.asked).replay()

  for control in Control.all { player.make(:use(control, way)) }
  player.make(:look_inside(way, true))
  expect saved_season(player.tab) == Diary(usual_seed, moves: player.asked).replay()
}

test "a tab that listens through the night loses nothing that another tab does" {
  (listener, keeper) = (open_on_day(1), open_tab("/"))
  listener.click("Listen to Clover")
  listener.click("End the day")
  for label in ["Listen to Alder", "Feed", "End the day"] { keeper.click(label) }
  listener.click("Listen to Bramble")
  wait(6s)
  expected = Diary(usual_seed, moves: [:tend(:alder, :feed), :end_day]).replay()
  for name in Name.all {
    expect saved_season(listener).hive(name) == expected.hive(name)
  }
}

test "a first visit begins under the newest rules" {
  tab = open_tab("/")
  tab.click("Listen to Alder")
  expect saved_season(tab).rules == rulebook.newest
}

test "a season keeps the first rules to the harvest, and the next one has the newest" {
  set_time_limit(120s)
  tab = open_on_day(13, rules: :first)
  for label in ["Listen to Alder", "Feed"] { tab.click(label) }
  helpers.reload(tab)
  for label in ["Season", "Skip to the harvest", "Leave them to it"] { tab.click(label) }
  expect saved_season(tab).is_over() and saved_season(tab).rules == :first
  tab.click("Season")
  tab.click(each("Try this season again", "Start a new season"))
  tab.click("Start again")
  expect saved_season(tab).rules == rulebook.newest
}
