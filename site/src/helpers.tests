// Steps that the page tests share.
import json
import test_tabs { BrowserTab, css, open_blank_tab, wait }

import ./audio/score
import ./audio/speaker { Clip, Speaker }
import ./rules/colony { Colony }
import ./rules/fixtures { nights, season_on, usual_seed }
import ./rules/season { Diary, Move, Name }
import ./rules/sound { Sound }

// Opens the page on the morning of a day, counting from 1, with nothing done so far.
pub fn open_on_day(day: Int) -> BrowserTab { open_after(nights(day - 1)) }

pub fn open_after(moves: [Move], season: u32 = usual_seed) -> BrowserTab {
  open_save(json.encode(Diary(season, moves: moves)))
}

// The same, from a save as the page wrote it under the first rules.
pub fn open_old_save_on_day(day: Int) -> BrowserTab {
  open_save(`{"seed":5,"moves":[` + List.filled(day - 1, `"end_day"`).join(",") + "]}")
}

// And as it wrote it under the second, before queens could be lost.
pub fn open_lossless_save_on_day(day: Int) -> BrowserTab {
  open_save(
    `{"seed":5,"rules":"second","moves":[` + List.filled(day - 1, `"end_day"`).join(",") + "]}"
  )
}

pub fn open_save(text: Str) -> BrowserTab {
  tab = open_blank_tab()
  tab.store(:local, "diary", text)
  tab.visit("/")
  tab
}

pub fn end_day(tab: BrowserTab) {
  tab.click("End the day")
  wait(1s)
}

pub fn question(tab: BrowserTab) -> Text? { tab.texts(css("dialog.confirm h2")).first() }
pub fn save(tab: BrowserTab) -> Text { tab.stored(:local, "diary") else "" }

// Says yes, if the page is asking whether to waste something.
pub fn insist(tab: BrowserTab) {
  if tab.is_visible("Do it anyway") { tab.click("Do it anyway") }
}

// A fake speaker can't be called from a page that's unloading, so this silences the page first.
pub fn reload(tab: BrowserTab) {
  tab.hide()
  tab.reload()
  tab.show()
}

// What's really in a hive when the page is opened on that day.
pub fn colony_on_day(day: Int, name: Name) -> Colony { season_on(day).hive(name).bees }

pub fn hum_of(bees: Colony) -> Clip { :hum(score.all_notes(Sound.of(bees))) }

pub data FakeSpeaker { started: Int = 0 }

pub FakeSpeaker is Speaker {
  fn start(edit self, _clip: Clip) -> Int {
    @started += 1
    @started - 1
  }

  fn stop(self, _id: Int) {}
  fn set_volume(self, _percent: Int) {}
}

// The clips that a FakeSpeaker has started and not yet stopped.
pub fn playing() -> List<Clip> {
  var clips = List<Clip>()
  for id, start in Speaker.start.calls {
    if not Speaker.stop.calls.any(stop => stop.args.id == id) { clips.push(start.args.clip) }
  }

  clips
}
