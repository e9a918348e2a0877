// Steps that the page tests share.
import json
import test_tabs { BrowserTab, open_blank_tab, wait }

import ./rules/season { Diary, Move }

// Left alone in this season, Alder starts hungry and first starves on day 5. Bramble is crowded on
// day 6, rears queens from day 7, pipes from day 9 and swarms on day 10.
pub const seed: u32 = 5

// Opens the page on the morning of a day, counting from 1, with nothing done so far.
pub fn open_on_day(day: Int) -> BrowserTab {
  tab = open_blank_tab()
  tab.store(:local, "diary", json.encode(Diary { seed, moves: List.filled(day - 1, Move.end_day) }))
  tab.visit("/")
  tab
}

pub fn end_day(tab: BrowserTab) {
  tab.click("End the day")
  wait(1s)
}
