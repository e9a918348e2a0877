// The question that comes before living emergency cells are cut out.
import test_tabs { BrowserTab, css, open_tab, wait }

import ../audio/speaker { Speaker }
import ../helpers {
  FakeSpeaker, open_on_day, open_save, put_save, question, save, save_after, saved_season,
}
import ../rules/fixtures { nights }
import ../rules/harvest
import ../rules/rulebook { Rules }
import ../rules/season { Move, Name }
import ../rules/sound { Sound }

with test_tabs, Speaker = FakeSpeaker {}

const cut = "Cut out the queen cells"
const about_clover = "Clover's next queen is in these cells. Cut them out anyway?"

fn look_inside(tab: BrowserTab, name: Str) {
  for label in ["Listen to {name}", "Look inside"] { tab.click(label) }
}

test "on a phone, a second tap at the top of Look inside leaves Clover its cells" {
  set_time_limit(120s)
  tab = open_on_day(3, is_phone: true)
  tab.tap("Listen to Clover")
  tab.scroll_by(css(".almanac"), 0.0, 2000.0)
  look = tab.bounding_box("Look inside")
  (x, y) = (look.width / 2.0, 2.0)
  tab.finger_down("Look inside", x, y)
  tab.finger_up()
  wait(600ms)

  // This fails unless the button has opened under her finger.
  under = tab.bounding_box(cut)
  tab.finger_down(cut, look.x + x - under.x, look.y + y - under.y)
  tab.finger_up()
  expect question(tab) == about_clover

  mornings =
    [3, 7, 8, 9, 10].map(day => saved_season(tab, nights_later: day - 3).hive(:clover).bees)
  expect mornings[0].succession == :emergency_cells(:living, 1)
  expect mornings.map(bees => Sound.of(bees).voices(:piping)) == [0, 0, 1, 1, 0]
  expect mornings.map(bees => bees.has_queen()) == [false, false, false, false, true]
  expect harvest.jars(saved_season(tab, nights_later: 24)) == 7
}

test "after a no she's still inside Clover and is asked again, and a yes cuts its cells" {
  set_time_limit(120s)

  // A touch screen takes this to Chromium, where one Escape could close both dialogs.
  tab = open_on_day(3, is_phone: true)
  look_inside(tab, "Clover")
  before = (tab.screen(), save(tab))
  for no in ["Keep them", "escape", "enter"] {
    tab.click(cut)
    expect question(tab) == about_clover and save(tab) == before.1
    expect tab.texts(css("dialog.confirm button")) == ["Keep them", "Do it anyway"]
    for key in ["1", "f", "q", "e"] { tab.press(key) }
    if no == "Keep them" { tab.click(no) } else { tab.press(no) }
    wait(1s)
    expect (tab.screen(), save(tab)) == before
    expect tab.is_visible("Inside Clover") and tab.count(css(".emergency-cell.living")) == 3
  }

  for label in [cut, "Do it anyway"] { tab.click(label) }
  expect tab.is_visible("Inside Clover") and tab.count(css(".emergency-cell")) == 0
  expect harvest.jars(saved_season(tab, nights_later: 24)) == 3
}

test "it asks while the cells toot, even with the spare queen at the door" {
  tab = open_on_day(7)
  has_spare = each(true, false)
  tab.click("Listen to Clover")
  if has_spare {
    for label in ["Give the queen", "Do it anyway"] { tab.click(label) }
  }

  for label in ["Look inside", cut] { tab.click(label) }
  expect question(tab) == about_clover
  tab.click("Do it anyway")
  expect saved_season(tab, nights_later: 1).hive(:clover).bees.succession
    == if has_spare { :queen_only } else { :no_queen_or_cells }
}

test "swarm cells under any rules, and dead cells, are cut at once" {
  set_time_limit(120s)
  (day, name, rules) = each<(Int, Name, Rules)>(
    (9, :bramble, :first),
    (9, :bramble, :second),
    (9, :bramble, :third),
    (14, :alder, :third),
  )
  tab = open_on_day(day, rules: rules)
  look_inside(tab, name.label)
  tab.click(cut)
  expect question(tab) is none and not saved_season(tab).hive(name).bees.has_cells()
}

test "a save that holds a cut of living cells opens with no question, and they're gone" {
  tab = open_save(
    `{"seed":5,"rules":"third","moves":["end_day","end_day",{"tend":["clover","open"]},{"tend":["clover","cut_cells"]}]}`
  )
  expect question(tab) is none
  look_inside(tab, "Clover")
  expect question(tab) is none and tab.is_visible("No queen, and no queen cells.")
}

test "a yes cuts nothing once another tab is inside Clover on another day, or in a second try" {
  set_time_limit(120s)
  (tab, other) = (open_on_day(3), open_tab("/"))
  look_inside(tab, "Clover")
  tab.click(cut)
  if each(true, false) {
    for label in ["Season", "Try this season again", "Start again"] { other.click(label) }
    helpers.end_day(other)
  }

  helpers.end_day(other)
  look_inside(other, "Clover")
  before = save(tab)
  tab.click("Do it anyway")
  expect question(tab) is none and save(tab) == before
  expect other.count(css(".emergency-cell.living")) == 3
}

test "a tab that still shows swarm cells asks, if the save has living emergency cells there" {
  tab = open_on_day(9)
  look_inside(tab, "Bramble")

  // In season 1, Bramble has living emergency cells on day 4.
  saved = save_after(nights(3) + [Move.tend(:bramble, :open)], seed: 1)
  put_save(tab, saved, is_heard: false)
  tab.click(cut)
  expect question(tab) == "Bramble's next queen is in these cells. Cut them out anyway?"
  expect save(tab) == saved
}
