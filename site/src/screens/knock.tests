import test_tabs { css, open_tab, wait }

import ../audio/speaker { Speaker }
import ../helpers { FakeSpeaker, end_day, open_on_day, playing }

with test_tabs, Speaker = FakeSpeaker {}

test "a knock roars over the hum, once a day" {
  tab = open_on_day(1)
  tab.click("Listen to Alder")
  tab.click("Knock once")

  // Alder has about 130 workers, so seven guards, and its 150 meals are one day's food.
  expect playing() is [:hum(_), roar] and roar == :knock(7, 4.2)
  expect (tab.attribute(css(".roar"), "points") else "").cut_last(' ').1?.starts_with("210.0,")
    == true
  wait(4200ms)
  expect playing() is [:hum(_), :knock(_, _)]
  wait(800ms)
  expect playing() is [:hum(_)]
  tab.click("Captions")
  expect tab.is_visible("The roar settles in 4.2 seconds.") and tab.is_disabled("Knock once")
  end_day(tab)
  expect tab.is_enabled("Knock once")
}

test "a roar doesn't follow the keeper to another hive, or start again when she's back" {
  tab = open_on_day(1)
  tab.click("Listen to Alder")
  tab.click("Knock once")
  tab.click("Listen to Clover")
  expect playing() is [:hum(_)]
  tab.click("Listen to Alder")
  expect playing() is [:hum(_)]
}

test "a hive's own key doesn't cut its roar short" {
  tab = open_on_day(1)
  for key in ["1", "k", "1"] { tab.press(key) }
  wait(4s)
  expect playing() is [:hum(_), :knock(_, _)]
}

fn roars() -> Int { playing().count(clip => clip is :knock(_, _)) }

// Its length is the whole message, and there's no second knock.
test "a roar lasts its full time, whatever the keeper does while she stays at the hive" {
  set_time_limit(120s)
  tab = open_on_day(1)
  for key in ["1", "k"] { tab.press(key) }
  wait(1s)
  control = each("1", "k", "f", "a", "s", "l", "q", "Captions", "Ears only", "Apiary")
  if control.size == 1 { tab.press(control) } else { tab.click(control) }
  helpers.insist(tab)
  wait(3200ms)
  expect roars() == 1
  wait(300ms)
  expect roars() == 0
}

test "a roar ends with its day, and a tab only roars at its own knock" {
  (first, second) = (open_on_day(1), open_tab("/"))
  for tab in [first, second] { tab.click("Listen to Alder") }
  first.click("Knock once")
  end_day(each(first, second))
  expect roars() == 0
  second.click("Knock once")
  expect roars() == 1
}
