import test_tabs { css, open_tab }

import ../audio/speaker { Speaker }
import ../helpers { FakeSpeaker, playing }

with test_tabs, Speaker = FakeSpeaker {}

test "every layer has an entry that plays it and nothing else" {
  tab = open_tab("/")
  tab.click("Field guide")
  expect playing().is_empty()
  for layer in Layer.all {
    tab.click(words(layer).bees)
    expect playing() is [:hum(notes)]
      and not notes.is_empty()
      and notes.all(note => note.layer == layer)
  }

  tab.click("In the whole hive")
  expect playing() == [helpers.hum_of(Example.queenless.colony())]
  tab.click("Queen rearers")
  expect playing() is [:hum(whole)] and whole.any(note => note.layer == :nursing)
}

test "the two knocks last as long as the guide says" {
  (label, seconds) = each(("Well fed", 1.0), ("Starving", 5.0))
  tab = open_tab("/")
  tab.click("Field guide")
  tab.click(label)
  expect playing() == [:knock(6, seconds)] and tab.count(css(".roar.sounding")) == 1
}

test "the guide gives the three choices at a moan, and says when a season has no use for them" {
  is_old = each(true, false)
  tab = if is_old { helpers.open_lossless_save_on_day(1) } else { open_tab("/") }
  tab.click("Field guide")
  expect tab.texts(css(".choices b"))
    == ["Look inside", "Wait for toots.", "Gamble your one spare queen."]
  expect tab.has_text(css(".choices"), "Just one of a season's two losses has dead cells")
  expect tab.has_text(css(".choices"), "Cutting out living cells can doom the colony.")
  expect tab.has_text(css(".choices"), "it has no losses and no spare queen") == is_old
}

test "no advice takes a growl, ticking or toots for a swarm without ruling out a moan" {
  tab = open_tab("/")
  var advice = tab.texts(css(".invitation .idling"))
  tab.click("Listen to Alder")
  for label in ["Add space", "Look inside"] {
    advice.push(tab.attribute(label, "data-tip") else "")
  }

  tab.click("Field guide")
  advice += tab.texts(css(".entry.idling small, .entry.rearing small, .entry.piping small"))
  expect advice.size == 6 and advice.all(line => line.contains("no moan"))
}
