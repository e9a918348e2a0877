import test_tabs { BrowserTab, css }

import ../audio/speaker { Speaker }
import ../helpers { FakeSpeaker, end_day, open_after, open_on_day, open_save, playing, put_save }
import ../rules/fixtures { harvest_day, moves_until, nights }
import ../rules/season { Deed, Move }

with test_tabs, Speaker = FakeSpeaker {}

test "the last day leads to a harvest that adds up" {
  tab = open_on_day(24, rules: :second)
  tab.click("Listen to Clover")
  end_day(tab)

  // The hives end with 561, 1,297 and 1,987 meals. Each worker keeps five, and a jar takes 150.
  expect tab.texts(css("tbody tr"))
    == ["Alder 1 80 0 118 0 0", "Bramble 3 164 1 14 0 0", "Clover 7 160 1 0 1 0"]
  expect tab.is_visible("11 jars of honey") and tab.count(css(".jar")) == 11
  expect tab.has_text(css(".verdict"), "Bees starved and bees swarmed.")
  expect playing().is_empty() and not tab.is_visible("End the day")
}

test "a look on the last day costs honey that leaving alone wouldn't" {
  tab = open_on_day(24)
  tab.click("Listen to Clover")
  tab.click("Look inside")
  tab.click("Close the hive")
  end_day(tab)
  expect tab.is_visible("Left alone, these bees would have given 12.")
  expect tab.count(css(".jar")) < 12 and tab.texts(css("tbody tr"))[2].ends_with(" 1 1")
}

test "the verdict tells starving from swarming" {
  tab = open_on_day(1, rules: :second)
  for _ in 0..2 {
    for label in ["Listen to Bramble", "Add space", "Listen to Clover", "Add space"] {
      tab.click(label)
    }

    end_day(tab)
  }

  for label in ["Season", "Skip to the harvest", "Leave them to it"] { tab.click(label) }
  expect tab.count(css(".ending")) == 0
  expect tab.has_text(css(".verdict"), "Nobody swarmed, but some bees starved.")
}

// This is text that Chromium saved, with every kind of deed in it.
const earliest_save = [
  `{"seed":5,"moves":[{"tend":["alder","listen"]},{"tend":["alder","knock"]},`,
  `{"tend":["alder","feed"]},"end_day",{"tend":["alder","listen"]},"end_day",`,
  `{"tend":["alder","listen"]},"end_day",{"tend":["alder","listen"]},"end_day",`,
  `{"tend":["alder","listen"]},"end_day",{"tend":["alder","listen"]},{"tend":["bramble","listen"]},`,
  `"end_day",{"tend":["bramble","listen"]},"end_day",{"tend":["bramble","listen"]},"end_day",`,
  `{"tend":["bramble","listen"]},{"tend":["bramble","open"]},{"tend":["bramble","cut_cells"]},`,
  `{"tend":["bramble","add_box"]},"end_day",{"tend":["bramble","listen"]},`,
  `{"tend":["clover","listen"]},{"tend":["clover","shade"]}]}`,
].join("")

// A save is only a seed and some moves. If this fails, a change to the rules or to the random
// numbers has rewritten the seasons that players have saved.
test "a season that was saved before still turns out as it did" {
  tab = open_on_day(1)
  put_save(tab, earliest_save)
  tab.reload()
  expect tab.is_visible("Day 10 of 24")
  for label in ["Season", "Skip to the harvest", "Leave them to it"] { tab.click(label) }
  expect tab.texts(css("tbody tr"))
    == ["Alder 7 130 0 0 6 0", "Bramble 11 220 0 0 5 1", "Clover 9 164 1 0 1 0"]
}

// Looks inside Alder on day 13. Returns its workers on day 14, and at the harvest.
fn alder_after_a_look(tab: BrowserTab, jars_alone: Int) -> (Text, Text) {
  expect tab.is_visible("Day 13 of 24")
  for label in ["Listen to Alder", "Look inside", "Close the hive"] { tab.click(label) }
  end_day(tab)
  helpers.reload(tab)
  for label in ["Season", "Skip to the harvest", "Leave them to it"] { tab.click(label) }
  expect tab.is_visible("Left alone, these bees would have given {jars_alone}.")
  at_harvest = tab.texts(css("tbody tr"))[0].words().list()[2]
  for label in ["Recordings", "Alder, day 14"] { tab.click(label) }
  (tab.texts(css(".vitals dd"))[0], at_harvest)
}

test "a look at a hot hive is free under the first rules, but not when it's tried again" {
  set_time_limit(120s)
  tab = open_on_day(13, rules: :first)
  expect alder_after_a_look(tab, 11) == ("100", "80")
  for label in ["Apiary", "Season", "Try this season again", "Start again"] { tab.click(label) }
  for _ in 0..12 { end_day(tab) }
  expect alder_after_a_look(tab, 12) == ("98", "0")
  expect alder_after_a_look(open_on_day(13, rules: :second), 11) == ("98", "79")
}

test "a dead colony is named, and gives no jars" {
  tab = open_on_day(25)
  expect tab.texts(css("tbody tr"))
    == ["Alder 0 0 0 146 0 0", "Bramble 3 164 1 14 0 0", "Clover 9 158 0 0 0 0"]
  expect tab.texts(css(".ending")) == ["Alder is dead, and gives no jars."]
  expect tab.is_visible("Left alone, these bees would have given 12.")
}

test "a queenless colony is named, and gives no jars though it has honey to spare" {
  tab = open_after(nights(16) + [Move.tend(:alder, :feed)] + nights(8))
  expect tab.texts(css("tbody tr"))[0].starts_with("Alder 0 46 ")
  expect tab.texts(css(".ending")) == ["Alder is queenless, and gives no jars."]
  expect tab.is_visible("12 jars of honey")
}

test "the honey that a dead colony leaves counts in neither figure" {
  tab = open_on_day(25, seed: 20)
  jars = tab.texts(css("tbody tr")).map(row => row.words().list()[1].to_int() else panic("no jars"))
  expect jars[2] == 0 and tab.texts(css(".ending")).has("Clover is dead, and gives no jars.")
  expect tab.count(css(".jar")) == jars.sum()
  expect tab.is_visible("Left alone, these bees would have given {jars.sum()}.")
}

test "a season that loses a colony is never praised, whatever else went well" {
  expect verdict(true, each(true, false), each(true, false), each(true, false))
    .starts_with("Not every colony came through.")
  expect open_on_day(25).has_text(css(".verdict"), "Not every colony came through.")
}

test "a save from before the losses has none, until the season is tried again" {
  set_time_limit(120s)

  // This is text that the page wrote under the second rules.
  tab = open_save(`{"seed":5,"rules":"second","moves":[{"tend":["clover","listen"]}]}`)
  for label in ["Season", "Skip to the harvest", "Leave them to it"] { tab.click(label) }
  expect tab.is_visible("11 jars of honey") and tab.count(css(".ending")) == 0
  for label in ["Recordings", "Clover, day 15"] { tab.click(label) }
  expect tab.has_text(css(".story"), "It swarmed that evening.")
  expect tab.count(css(".bar .searching")) == 0

  for label in ["Apiary", "Season", "Try this season again", "Start again"] { tab.click(label) }
  for label in ["Season", "Skip to the harvest", "Leave them to it"] { tab.click(label) }
  expect tab.is_visible("12 jars of honey") and tab.is_visible("Alder is dead, and gives no jars.")
  tab.click("Recordings")
  expect tab.count(css(".take[aria-label^=Clover] .searching")) == 6
}

// Season 55 is kept whole by the first three. Each of the other seasons differs by one deed.
test "the verdict tells keeping by ear from a look, a lost queen and a swarm" {
  set_time_limit(120s)
  feed: (Int, Name, Deed) = (1, :alder, :feed)
  space: (Int, Name, Deed) = (9, :alder, :add_box)
  queen: (Int, Name, Deed) = (15, :clover, :give_queen)
  look: (Int, Name, Deed) = (24, :alder, :open)
  (deeds, jars, expected) = each<(List<(Int, Name, Deed)>, Int, Text)>(
    (
      [feed, space, queen],
      26,
      "No bee starved or swarmed, and you never lifted a roof. That's keeping by ear.",
    ),
    (
      [feed, space, queen, look],
      24,
      "No bee starved or swarmed. Could you do it without lifting a roof?",
    ),
    (
      [feed, space],
      19,
      "Not every colony came through. Replay the season, and listen for the moan.",
    ),
    (
      [feed, queen],
      15,
      "Nobody starved, but a swarm got away. Replay the days before it, and listen for the growl.",
    ),
  )
  tab = open_after(moves_until(harvest_day, deeds), seed: 55)
  expect tab.is_visible("{jars} jars of honey") and tab.texts(css(".verdict")) == [expected]
  expect tab.is_visible("Left alone, these bees would have given 9.")
}
