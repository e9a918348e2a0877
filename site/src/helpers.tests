// Steps that the page tests share.
import json
import test_tabs { BrowserTab, css, open_blank_tab, wait }

import ./audio/score
import ./audio/speaker { Clip, Speaker }
import ./rules/colony { Colony }
import ./rules/fixtures { nights, season_on, usual_seed }
import ./rules/rulebook { Rules }
import ./rules/diary { Diary }
import ./rules/season { Move, Name, Season }
import ./rules/sound { Sound }

// The save that those moves leave. Under older rules, it's as the page of that time wrote it.
pub fn save_after(moves: [Move], seed: u32 = usual_seed, rules: Rules = rulebook.newest) -> Text {
  if rules == rulebook.newest { return json.encode(Diary(seed, moves: moves)) }
  named = if rules == :first { "" } else { `"rules":"` + rules.name + `",` }
  `{"seed":`
    + "{seed},"
    + named
    + `"moves":[`
    + moves.map(move => json.encode(move)).join(",")
    + "]}"
}

expect save_after(nights(2), rules: :first) == `{"seed":5,"moves":["end_day","end_day"]}`
expect save_after(nights(1), rules: :second) == `{"seed":5,"rules":"second","moves":["end_day"]}`

// Opens the page on any saved text. A phone has a touch screen, so its tests run in Chromium.
pub fn open_save(text: Str, is_phone: Bool = false) -> BrowserTab {
  tab = open_blank_tab()
  if is_phone {
    tab.add_touch_screen()
    tab.resize(390, 844)
  }

  put_save(tab, text)
  tab.visit("/")
  tab
}

pub fn open_after(moves: [Move], seed: u32 = usual_seed) -> BrowserTab {
  open_save(save_after(moves, seed: seed))
}

// Opens the page on the morning of a day, counting from 1, with nothing done so far.
pub fn open_on_day(
  day: Int,
  seed: u32 = usual_seed,
  rules: Rules = rulebook.newest,
  is_phone: Bool = false,
) -> BrowserTab {
  open_save(save_after(nights(day - 1), seed: seed, rules: rules), is_phone: is_phone)
}

// Saves as another tab would. A page that's frozen doesn't hear of it.
pub fn put_save(tab: BrowserTab, text: Str, is_heard: Bool = true) {
  tab.store(:local, "diary", text, is_heard: is_heard)
}

pub fn save(tab: BrowserTab) -> Text { tab.stored(:local, "diary") else panic("nothing is saved") }
pub fn saved_diary(tab: BrowserTab) -> Diary { json.decode<Diary>(save(tab)) }

// The saved season, after that many more nights with nothing done.
pub fn saved_season(tab: BrowserTab, nights_later: Int = 0) -> Season {
  var diary = saved_diary(tab)
  diary.moves += nights(nights_later)
  diary.replay()
}

pub fn end_day(tab: BrowserTab) {
  tab.click("End the day")
  wait(1s)
}

pub fn question(tab: BrowserTab) -> Text? { tab.texts(css("dialog.confirm h2")).first() }

// Says yes, if the page is asking whether to waste something.
pub fn insist(tab: BrowserTab) {
  if tab.is_visible("Do it anyway") { tab.click("Do it anyway") }
}

// A fake speaker can't be called from a page that's unloading, so this silences the page first.
pub fn reload(tab: BrowserTab) {
  tab.hide()
  tab.reload()
  tab.show()
}

// What's really in a hive when the page is opened on that day.
pub fn colony_on_day(day: Int, name: Name) -> Colony { season_on(day).hive(name).bees }

pub fn hum_of(bees: Colony) -> Clip { :hum(score.all_notes(Sound.of(bees))) }

pub data FakeSpeaker { started: Int = 0 }

pub FakeSpeaker is Speaker {
  fn start(edit self, _clip: Clip) -> Int {
    @started += 1
    @started - 1
  }

  fn stop(self, _id: Int) {}
  fn set_volume(self, _percent: Int) {}
}

// The clips that a FakeSpeaker has started and not yet stopped.
pub fn playing() -> List<Clip> {
  var clips = List<Clip>()
  for id, start in Speaker.start.calls {
    if not Speaker.stop.calls.any(stop => stop.args.id == id) { clips.push(start.args.clip) }
  }

  clips
}
