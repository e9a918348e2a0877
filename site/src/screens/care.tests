import test_tabs { BrowserTab, css, open_tab, wait }

import ../audio/speaker { Speaker }
import ../helpers { FakeSpeaker, end_day, open_on_day, playing, question, save }
import ../rules/rulebook { Rules }
import ../rules/sound

with test_tabs, Speaker = FakeSpeaker {}

test "feeding a hungry hive quiets its whimpers, and a double click uses one jar" {
  tab = open_on_day(1)
  tab.click("Listen to Alder")
  expect tab.count(css(".disc .begging path")) > 0
  tab.double_click("Feed")
  expect tab.count(css(".disc .begging path")) == 0
  expect playing() is [:hum(notes)] and not notes.any(note => note.layer == :begging)
  expect tab.count(css(".alder .feeder")) == 1 and tab.is_disabled("Feed")
  tab.click("Listen to Clover")
  expect tab.is_visible("2 jars of syrup")
}

test "two tabs share the same syrup, and say when it's gone" {
  (first, second) = (open_on_day(1), open_tab("/"))
  for (tab, name) in [(first, "Alder"), (second, "Bramble"), (first, "Clover")] {
    tab.click("Listen to {name}")
    tab.click("Feed")
    helpers.insist(tab)
  }

  end_day(second)
  expect first.is_visible("No syrup left") and second.is_disabled("Feed")
}

test "a box and the parasol appear at the hive that was given them" {
  tab = open_on_day(1)
  tab.click("Listen to Bramble")
  tab.click("Add space")
  tab.click("Shade")
  expect tab.count(css(".bramble .box")) == 3 and tab.count(css(".box")) == 7
  expect tab.count(css(".bramble .parasol")) == 1
  tab.click("Listen to Clover")
  tab.click("Shade")
  expect tab.count(css(".clover .parasol")) == 1 and tab.count(css(".parasol")) == 1
  expect tab.is_visible("3 spare boxes")
}

fn is_playing(layer: sound.Layer) -> Bool {
  playing() is [:hum(notes)] and notes.any(note => note.layer == layer)
}

test "Alder moans on the day that it's given the queen, and not after a reload and the night" {
  tab = open_on_day(14)
  for label in ["Listen to Alder", "Give the queen", "Do it anyway"] { tab.click(label) }
  expect is_playing(:searching) and is_playing(:rearing) and not is_playing(:warming)
  expect tab.count(css(".alder .cage")) == 1 and tab.count(css(".cage, .comb")) == 1
  helpers.reload(tab)
  for name in ["Bramble", "Clover", "Alder"] {
    tab.click("Listen to {name}")
    expect tab.is_disabled("Give the queen")
  }

  end_day(tab)
  expect is_playing(:nursing) and not is_playing(:searching) and not is_playing(:rearing)
  expect tab.is_visible("No spare queen left") and tab.count(css(".cage")) == 0
  for label in ["Recordings", "Alder, day 14"] { tab.click(label) }
  expect tab.has_text(css(".story"), "You listened and gave it the queen.")
  expect tab.count(css(".mark")) == 1 and tab.count(css("[aria-pressed=true] .mark")) == 1
}

// These have dead cells, living cells, a queen, and a queen who'll die tonight.
test "the queen's button and its message are the same whatever is inside" {
  (day, name) = each((14, "Alder"), (3, "Clover"), (1, "Bramble"), (13, "Alder"))
  tab = open_on_day(day)
  tab.click("Listen to {name}")
  expect tab.attribute("Give the queen", "aria-description") == "Your one spare queen"
  for label in ["Give the queen", "Do it anyway"] { tab.click(label) }
  expect tab.is_visible("You set the queen's cage at {name}'s door.")
  expect tab.attribute("Give the queen", "aria-description") == "Done for today"
}

test "two tabs share the one spare queen" {
  (first, second) = (open_on_day(1), open_tab("/"))
  first.press("1")
  second.press("2")
  for tab in [first, second] { tab.press("q") }
  for tab in [first, second] { tab.click("Do it anyway") }
  expect second.count(css(".cage")) == 1 and second.count(css(".alder .cage")) == 1
}

test "an older season has no spare queen, and its key does nothing" {
  tab = open_on_day(3, rules: each(Rules.first, Rules.second))
  tab.click("Listen to Clover")
  before = (tab.screen(), save(tab))
  tab.press("q")
  expect (tab.screen(), save(tab)) == before and not is_playing(:searching)
  tab.click("Keyboard shortcuts")
  expect tab.screen().contains("End the day") and not tab.screen().contains("Give the queen")
}

fn caption(tab: BrowserTab) -> Text { tab.texts(css("figcaption")).join(" ") }
fn note(tab: BrowserTab, label: Str) -> Text? { tab.attribute(label, "aria-description") }

// README.md's first hive. The seeds put the hungry colony in each place, and at each size.
test "on day 1 just one hive whimpers, its knock takes 4.2 seconds, and a feed quiets it" {
  set_time_limit(120s)
  (seed, hungry) = each<(u32, Text)>((5, "Alder"), (1, "Bramble"), (3, "Clover"))
  tab = open_on_day(1, seed: seed)
  for label in ["Start with Alder", "Captions"] { tab.click(label) }
  for (key, name) in [("1", "Alder"), ("2", "Bramble"), ("3", "Clover")] {
    tab.press(key)
    expect caption(tab).contains("whimpers") == (name == hungry)
  }

  tab.press("1")
  if hungry != "Alder" { tab.click("Listen to {hungry}") }
  tab.click("Knock once")
  wait(5s)
  expect tab.texts(css(".answer")) == ["The roar settles in 4.2 seconds."]
  tab.click("Feed")
  expect question(tab) is none and note(tab, "Feed") == "Done for today"
  expect caption(tab).contains("hum") and not caption(tab).contains("whimpers")
  expect not is_playing(:begging)
}

test "a dead hive is silent, answers no knock, takes no gift and has only comb inside" {
  tab = open_on_day(20)
  for label in ["Listen to Alder", "Captions", "Knock once"] { tab.click(label) }
  wait(6s)
  expect caption(tab) == "silence" and tab.texts(css(".answer")) == ["Nothing answers."]
  for label in ["Feed", "Add space", "Give the queen"] {
    expect note(tab, label) == "There are no bees" and tab.is_disabled(label)
  }

  tab.click("Look inside")
  expect tab.is_visible("There's nothing here but empty comb.")
}

test "a box and the parasol each get a message, and then a note of why there's no more" {
  tab = open_on_day(1)
  for label in ["Listen to Alder", "Add space"] { tab.click(label) }
  expect tab.is_visible("You slide an empty box under Alder.")
  tab.click("Shade")
  expect tab.is_visible("You move the parasol over Alder.")
  expect note(tab, "Add space") == "Done for today" and note(tab, "Shade") == "The parasol is here"
  end_day(tab)
  tab.click("Add space")
  end_day(tab)
  expect note(tab, "Add space") == "It can't go higher"
  for label in ["Listen to Bramble", "Add space", "Listen to Clover", "Add space"] {
    tab.click(label)
  }

  end_day(tab)
  expect note(tab, "Add space") == "No boxes left"
}
