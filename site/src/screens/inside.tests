import test_tabs { BrowserTab, css, open_tab, role, wait }

import ../audio/speaker { Speaker }
import ../helpers { FakeSpeaker, end_day, open_after, open_on_day }
import ../rules/fixtures { nights }
import ../rules/season { Move }

with test_tabs, Speaker = FakeSpeaker {}

test "an open hive shows every worker, and shivers afterward" {
  tab = open_on_day(1)
  tab.click("Listen to Alder")
  tab.click("Look inside")
  expect tab.has_text(role(:dialog), "This morning the colony was hungry.")

  // Alder has 127 workers, and 150 meals in five cells, on a comb of 200 places.
  expect tab.texts(css(".vitals dd")) == ["127", "1 day", "29°C", "66% full"]
  expect tab.texts(css(".tally i")) == ["whimpers", "hum", "shiver", "roar, if knocked"]
  expect tab.texts(css(".tally b")) == ["9", "45", "66", "7"]
  expect tab.count(css(".comb .bee")) == 127 and tab.count(css(".comb .begging")) == 9
  expect (tab.attribute(css(".comb .honey"), "d") else "").bytes.count(c => c == 'M') == 5
  expect not tab.is_visible("Cut out the queen cells")
  tab.click("Close the hive")
  expect tab.count(css(".disc .warming path")) == 11 and tab.count(css(".disc .foraging path")) == 0
  expect tab.count(css(".alder .forager")) == 0 and tab.count(css(".clover .forager")) > 0
}

test "cutting out the queen cells stops the piping and the swarm" {
  tab = open_on_day(10)
  tab.click("Listen to Bramble")
  tab.click("Look inside")
  expect tab.has_text(
    role(:dialog),
    "This morning the colony was warm, crowded and about to swarm.",
  )
  expect tab.count(css(".queen-cell.piping")) == 2
  tab.press("escape")

  // The keeper who shuts the hive too soon can still go back in.
  tab.click("Look inside")
  tab.click("Cut out the queen cells")
  expect tab.count(css(".queen-cell")) == 0
  tab.click("Close the hive")
  expect tab.count(css(".disc .piping path")) == 0
  end_day(tab)
  expect tab.count(css(".swarm")) == 0
}

test "a hive that's left open doesn't give a free look at the next day" {
  (first, second) = (open_on_day(1), open_tab("/"))
  first.click("Listen to Alder")
  first.click("Look inside")
  expect first.count(role(:dialog)) == 1
  end_day(second)
  expect first.count(role(:dialog)) == 0
}

test "a look that's asked for after the day has been ended doesn't cost that day's foraging" {
  tab = open_on_day(9)
  for key in ["2", "e", "l"] { tab.press(key) }
  wait(1s)
  tab.click("Recordings")
  tab.click("Bramble, day 9")
  expect tab.has_text(css(".story"), "You listened.")
}

test "wherever the page tells what a look costs, it goes by the season's own rules" {
  (tab, note, price) = if each(true, false) {
    (
      open_on_day(13),
      "Costs a day's forage and half the brood",
      "a day's foraging and half the night's brood",
    )
  } else {
    (
      open_on_day(13, rules: :first),
      "Costs a day's forage",
      "a day's foraging, and half the night's brood unless heat takes that anyway",
    )
  }

  expect tab.has_text(css(".invitation"), "costs {price}, so you keep")
  tab.click("Listen to Alder")
  expect tab.attribute("Look inside", "aria-description") == note
  expect (tab.attribute("Look inside", "data-tip") else "").ends_with("costs {price}.")
  tab.click("Look inside")
  expect tab.has_text(role(:dialog), "Now it's chilled, which costs {price}.")
  tab.click("Close the hive")
  expect tab.attribute("Look inside", "aria-description") == "Already chilled today"
}

test "a look inside a dead hive isn't said to cost anything" {
  look: List<Move> = [:tend(:alder, :open), :end_day]
  tab = open_after(look + look + look + look)
  tab.click("Listen to Alder")
  expect tab.attribute("Look inside", "aria-description") == "There are no bees"
}

// The words, and how many queens, swarm cells, living emergency cells and dead ones are drawn.
fn succession(tab: BrowserTab) -> (Text, List<Int>) {
  drawn = [
    tab.count(css(".queen")), tab.count(css(".queen-cell")),
    tab.count(css(".emergency-cell.living")), tab.count(css(".emergency-cell.dead")),
  ]
  (tab.texts(css(".succession")).join(" "), drawn.map(count => Int(count)))
}

const successions: List<(Int, Text, (Text, List<Int>))> = [
  (1, "Clover", ("A queen, and no queen cells.", [1, 0, 0, 0])),
  (8, "Bramble", ("A queen, and living swarm cells.", [1, 3, 0, 0])),
  (3, "Clover", ("No queen, and living emergency cells.", [0, 0, 3, 0])),
  (14, "Alder", ("No queen, and dead emergency cells.", [0, 0, 0, 3])),
]

test "an open hive and that day's recording show and say its queen and cells, and the next is sealed" {
  set_time_limit(120s)
  (day, name, expected) = each(successions)
  tab = open_on_day(day)
  for label in ["Listen to {name}", "Look inside"] { tab.click(label) }
  expect succession(tab) == expected
  tab.click("Close the hive")
  for _ in 0..2 { end_day(tab) }
  for label in ["Recordings", "{name}, day {day}"] { tab.click(label) }
  expect succession(tab) == expected
  tab.click("{name}, day {day + 1}")
  expect tab.is_visible("The truth is sealed") and succession(tab) == ("", [0, 0, 0, 0])
}

test "the keeper is warned off living emergency cells, and isn't promised new ones" {
  tab = open_on_day(7)
  for label in ["Listen to Clover", "Look inside"] { tab.click(label) }
  expect tab.count(css(".emergency-cell.piping")) == 1 and not tab.has_text(role(:dialog), "swarm")
  expect tab.has_text(role(:dialog), "costs a day's foraging and holds its cells back a day.")
  expect tab.has_text(role(:dialog), "Cutting them out can doom the colony.")
  expect tab.count(css(".inside .primary")) == 0
  for label in ["Cut out the queen cells", "Do it anyway"] { tab.click(label) }
  expect succession(tab) == ("No queen, and no queen cells.", [0, 0, 0, 0])
  expect tab.is_visible("It will build no more cells. Only a spare queen can save it.")
}

test "a dead hive shows no queen, and no advice" {
  look: List<Move> = [:tend(:alder, :open), :end_day]
  tab = open_after(if each(true, false) { look + look + look + look } else { nights(23) })
  for label in ["Listen to Alder", "Look inside"] { tab.click(label) }
  expect succession(tab) == ("", [0, 0, 0, 0]) and not tab.has_text(role(:dialog), "queen")
}

test "once its swarm cells are cut, the keeper is told that a crowded colony will start more" {
  tab = open_on_day(9)
  advice = "The queen cells are gone. A crowded colony will start new ones."
  for label in ["Listen to Bramble", "Look inside"] { tab.click(label) }
  expect not tab.is_visible(advice)
  tab.click("Cut out the queen cells")
  expect tab.is_visible(advice)
}

test "dead cells are said to need the spare queen, and a chill holds them back until they're cut" {
  tab = open_on_day(14)
  for label in ["Listen to Alder", "Look inside"] { tab.click(label) }
  expect tab.is_visible("These cells will never hatch. Only a spare queen can save it.")
  expect tab.has_text(role(:dialog), "costs a day's foraging and holds its cells back a day.")
  tab.click("Cut out the queen cells")
  expect tab.is_visible("It will build no more cells. Only a spare queen can save it.")
  expect tab.has_text(role(:dialog), "costs a day's foraging.")
}
