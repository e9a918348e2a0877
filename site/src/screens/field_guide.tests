import test_tabs { css, open_tab }

import ../audio/speaker { Speaker }
import ../helpers { FakeSpeaker, open_on_day, playing, saved_season }

with test_tabs, Speaker = FakeSpeaker {}

test "every layer has an entry that plays it and nothing else" {
  tab = open_tab("/")
  tab.click("Field guide")
  expect playing().is_empty()
  for layer in Layer.all {
    tab.click(words(layer).bees)
    expect playing() is [:hum(notes)]
      and not notes.is_empty()
      and notes.all(note => note.layer == layer)
  }

  tab.click("In the whole hive")
  expect playing() == [helpers.hum_of(Example.queenless.colony())]
  tab.click("Queen rearers")
  expect playing() is [:hum(whole)] and whole.any(note => note.layer == :nursing)
}

test "the two knocks last as long as the guide says" {
  (label, seconds) = each(("Well fed", 1.0), ("Starving", 5.0))
  tab = open_tab("/")
  tab.click("Field guide")
  tab.click(label)
  expect playing() == [:knock(6, seconds)] and tab.count(css(".roar.sounding")) == 1
}

test "the guide gives the three choices at a moan, and says when a season has no use for them" {
  has_no_losses = each(true, false)
  tab = if has_no_losses { open_on_day(1, rules: :second) } else { open_tab("/") }
  tab.click("Field guide")
  expect tab.texts(css(".choices b"))
    == ["Look inside", "Wait for toots.", "Gamble your one spare queen."]
  expect tab.has_text(css(".choices"), "Just one of a season's two losses has dead cells")
  expect tab.has_text(css(".choices"), "Cutting out living cells can doom the colony.")
  expect tab.has_text(css(".choices"), "it has no losses and no spare queen") == has_no_losses
}

test "no advice takes a growl, ticking or toots for a swarm without ruling out a moan" {
  tab = open_tab("/")
  var advice = tab.texts(css(".invitation .idling"))
  tab.click("Listen to Alder")
  for label in ["Add space", "Look inside"] {
    advice.push(tab.attribute(label, "data-tip") else "")
  }

  tab.click("Field guide")
  advice += tab.texts(css(".entry.idling small, .entry.rearing small, .entry.piping small"))
  expect advice.size == 6 and advice.all(line => line.contains("no moan"))
}

test "at toots, a moan and faint whimpers, the guide has her feed Bramble and leave its cells" {
  tab = open_on_day(20, seed: 6)
  for label in ["Listen to Bramble", "Captions", "Knock once"] { tab.click(label) }
  test_tabs.wait(6s)
  expect tab.is_visible("clear toots, faint whimpers, clear ticking, faint moan")
  expect tab.is_visible("The roar settles in 5.0 seconds.")

  tab.click("Field guide")
  (toots, whimpers) = (css(".entry.piping"), css(".entry.begging"))
  expect tab.has_text(toots, "With a moan, a new queen is coming, so leave the cells alone.")
  expect tab.has_text(toots, "A colony that whimpers still needs feeding.")
  expect tab.has_text(whimpers, "Feed them, whatever else you hear.")
  expect tab.has_text(
    whimpers,
    "A small colony's whimpers can be faint with no food left, but a knock tells.",
  )

  for label in ["Apiary", "Feed"] { tab.click(label) }
  helpers.end_day(tab)
  bramble = saved_season(tab).hive(:bramble)
  expect bramble.recordings[19].morning.workers.size == 36
    and bramble.recordings[19].morning.stores == 0
  expect bramble.bees.workers.size == 36 and bramble.bees.has_queen()
}

// Hunger can come with any other sound, so no sound means that there's nothing to do.
test "any advice to wait, or to leave something, says that whimpers still need feeding" {
  tab = open_tab("/")
  var advice = tab.texts(css(".invitation p, .invitation dd"))
  tab.click("Listen to Alder")
  for label in tab.texts(css(".deed b")) { advice.push(tab.attribute(label, "data-tip") else "") }
  tab.click("Field guide")
  advice += tab.texts(css(".entry small, .guide p, .guide li"))

  lulling = advice.filter(line => lulls.any(word => line.lower_ascii().contains(word)))
  expect lulling.size >= 3
  expect lulling.filter(line => not line.contains("A colony that whimpers still needs feeding."))
    == []
  expect advice.all(
    line => not ["them be", "it be", "them alone", "it alone"].any(words => line.contains(words))
  )
}

const lulls: List<Text> = ["leave", "wait", "pass", "alone", "nothing to do"]
