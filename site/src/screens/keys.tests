import test_tabs { css, open_tab, wait }

import ../audio/speaker { Speaker }
import ../helpers { FakeSpeaker, end_day, open_on_day, save }

with test_tabs, Speaker = FakeSpeaker {}

test "a whole day can be played from the keyboard" {
  tab = open_on_day(1)
  for key in ["2", "k", "f", "tab", "enter", "a", "s", "l", "escape", "e"] { tab.press(key) }
  wait(1s)
  tab.click("Recordings")
  expect tab.is_visible("Bramble on day 1")
  expect tab.has_text(
    css(".story"),
    "You listened, knocked, fed it, added a box, shaded it and looked inside.",
  )
}

test "keys do nothing to a hive from another screen, or from inside a menu" {
  tab = open_on_day(1)
  tab.press("1")
  before = save(tab)
  tab.click(each("Field guide", "Season"))
  for key in ["s", "f", "e"] { tab.press(key) }
  wait(1s)
  expect save(tab) == before
}

test "holding E down ends only one day" {
  tab = open_on_day(1)
  tab.key_down("e")
  for _ in 0..30 {
    wait(100ms)
    tab.key_repeat("e")
  }

  tab.key_up("e")
  wait(1s)
  expect tab.texts(css(".today h2")) == ["Day 2 of 24"]
}

// A new day makes every deed possible again, so a repeat that counted would show in the diary.
test "any key that's held counts once, even when a new day dawns under it" {
  set_time_limit(120s)
  held = each(commands.map(command => command.keys))
  (tab, other) = (open_on_day(9), open_tab("/"))
  tab.press("2")
  tab.key_down(held)
  helpers.insist(tab)
  wait(1s)
  for label in ["Listen to Clover", "Shade"] { other.click(label) }
  end_day(other)
  before = save(tab)
  tab.key_repeat(held)
  helpers.insist(tab)
  wait(1s)
  expect save(tab) == before
}
