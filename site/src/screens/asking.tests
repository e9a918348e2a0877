// The questions that come before a jar or the queen is wasted.
import test_tabs { BrowserTab, css, open_tab, wait }

import ../audio/speaker { Speaker }
import ../helpers {
  FakeSpeaker, hum_of, open_after, open_on_day, open_save, playing, put_save, question, save,
  save_after, saved_season,
}
import ../rules/fixtures { nights }
import ../rules/harvest
import ../rules/rulebook { Rules }
import ../rules/season { Move, Name }
import ../rules/sound { Sound }

with test_tabs, Speaker = FakeSpeaker {}

const about_syrup = "Bramble won't take any syrup. Feed it anyway?"

fn size_and_meals(tab: BrowserTab, name: Name) -> (Int, Int) {
  bees = saved_season(tab).hive(name).bees
  (bees.workers.size, bees.stores)
}

test "under any rules, Bramble is fed only after a yes, and Alder at once" {
  set_time_limit(120s)
  tab = open_on_day(1, rules: each(Rules.all))
  tab.click("Listen to Bramble")
  expect size_and_meals(tab, :bramble) == (142, 800)
  before = save(tab)
  tab.click("Feed")
  expect question(tab) == about_syrup and save(tab) == before
  expect tab.texts(css("dialog button")) == ["Keep it", "Do it anyway"]

  message = "You set a jar of syrup at Bramble's door."
  tab.click("Keep it")
  expect tab.is_visible("3 jars of syrup") and tab.count(css(".feeder")) == 0
  expect not tab.is_visible(message) and save(tab) == before
  helpers.reload(tab)
  tab.press("2")
  expect tab.is_visible("3 jars of syrup") and tab.count(css(".feeder")) == 0

  tab.press("f")
  expect question(tab) == about_syrup
  tab.click("Do it anyway")
  expect tab.is_visible(message) and tab.count(css(".bramble .feeder")) == 1
  expect size_and_meals(tab, :bramble) == (142, 800)
  after = save(tab)
  tab.press("f")
  expect question(tab) is none and save(tab) == after

  tab.press("1")
  expect tab.is_visible("2 jars of syrup") and size_and_meals(tab, :alder) == (127, 150)
  tab.press("f")
  expect question(tab) is none and size_and_meals(tab, :alder) == (127, 635)
}

test "Feed asks at just five days of food" {
  tab = open_on_day(6, seed: 101)
  for key in ["2", "f"] { tab.press(key) }
  expect size_and_meals(tab, :bramble) == (155, 775) and question(tab) == about_syrup
}

test "Feed doesn't ask at one meal less" {
  tab = open_on_day(8, seed: 59)
  tab.press("1")
  expect size_and_meals(tab, :alder) == (158, 789)
  tab.press("f")
  expect question(tab) is none and size_and_meals(tab, :alder) == (158, 790)
}

test "with no syrup left, Feed is refused without a question" {
  tab = open_after(Name.all.map(name => Move.tend(name, :feed)) + nights(1))
  for key in ["2", "f"] { tab.press(key) }
  expect question(tab) is none and tab.is_visible("No syrup left")
}

test "Enter and Escape are a no, after which she's at the same hive and is asked again" {
  tab = open_on_day(1)
  tab.click("Listen to Bramble")
  before = (tab.screen(), save(tab))
  for key in ["enter", "escape"] {
    tab.press("f")
    expect question(tab) == about_syrup
    tab.press(key)
    expect (tab.screen(), save(tab)) == before
    tab.click("Feed")
    expect question(tab) == about_syrup
    tab.press(key)
    expect (tab.screen(), save(tab)) == before
  }
}

test "while a question is open, the apiary's keys do nothing" {
  tab = open_on_day(1)
  for key in ["2", "f"] { tab.press(key) }
  before = (tab.screen(), save(tab))
  for key in ["1", "2", "3", "k", "f", "a", "s", "l", "q", "e"] { tab.press(key) }
  wait(1s)
  expect question(tab) == about_syrup and (tab.screen(), save(tab)) == before
}

test "Bramble gets the queen only after a yes, and then no hive asks about her" {
  tab = open_on_day(1)
  tab.press("2")
  before = (tab.screen(), save(tab))
  for answer in ["escape", "enter"] {
    tab.press("q")
    expect question(tab) == "Bramble would kill her. Give her anyway?"
    expect tab.texts(css("dialog button")) == ["Keep her", "Do it anyway"]
    for key in ["e", "f", "3", answer] { tab.press(key) }
    wait(1s)
    expect (tab.screen(), save(tab)) == before and tab.count(css(".cage")) == 0
  }

  tab.press("q")
  tab.click("Do it anyway")
  for hive in ["1", "2", "3"] {
    for key in [hive, "q"] { tab.press(key) }
    expect question(tab) is none and tab.is_disabled("Give the queen")
  }

  expect tab.count(css(".bramble .cage")) == 1 and tab.count(css(".cage")) == 1
  expect harvest.jars(saved_season(tab, nights_later: 24)) == 12
}

test "Alder would kill her on its own queen's last day" {
  tab = open_on_day(13)
  for label in ["Listen to Alder", "Give the queen"] { tab.click(label) }
  expect question(tab) == "Alder would kill her. Give her anyway?"
}

const cutting: List<Text> = [
  "Look inside",
  "Cut out the queen cells",
  "Do it anyway",
  "Close the hive",
]

test "Clover would kill her while it toots, and does unless its cells are then cut out" {
  tab = open_on_day(7)
  for label in ["Listen to Clover", "Give the queen"] { tab.click(label) }
  expect question(tab) == "Clover would kill her. Give her anyway?"
  tab.click("Do it anyway")
  cuts = each(true, false)
  if cuts {
    for label in cutting { tab.click(label) }
  }

  helpers.end_day(tab)
  bees = saved_season(tab).hive(:clover).bees
  expect bees.has_queen() == cuts and playing() == [hum_of(bees)]
  expect cuts or Sound.of(bees).voices(:searching) > 0 and Sound.of(bees).voices(:piping) > 0
}

test "with its cells cut out first, Clover is given her at once" {
  tab = open_on_day(7)
  tab.click("Listen to Clover")
  for label in cutting { tab.click(label) }
  tab.click("Give the queen")
  expect question(tab) is none
  helpers.end_day(tab)
  expect saved_season(tab).hive(:clover).bees.has_queen()
}

test "Alder is fed at once on day 17, and given the queen at once on day 20" {
  tab = open_on_day(17)
  for key in ["1", "f"] { tab.press(key) }
  expect question(tab) is none and tab.count(css(".alder .feeder")) == 1
  for _ in 17..20 { helpers.end_day(tab) }
  heard = Sound.of(saved_season(tab).hive(:alder).bees)
  expect heard.voices(:searching) > 0 and heard.voices(:rearing) == 0
  tab.press("q")
  expect question(tab) is none and tab.is_visible("You set the queen's cage at Alder's door.")
  helpers.end_day(tab)
  alder = saved_season(tab).hive(:alder).bees
  expect alder.has_queen() and alder.workers.size == 62
}

// Clover's cells are living, and Alder's dead.
test "the question doesn't tell living cells from dead, until she has looked inside" {
  (day, name, once_seen) =
    each((3, "Clover", some("Clover would kill her. Give her anyway?")), (14, "Alder", none))
  tab = open_on_day(day)
  for label in ["Listen to {name}", "Give the queen"] { tab.click(label) }
  expect tab.texts(css("dialog"))
    == ["{name} might kill her. Give her anyway? Keep her Do it anyway"]
  for label in ["Keep her", "Look inside", "Close the hive", "Give the queen"] { tab.click(label) }
  expect question(tab) == once_seen
}

test "a save that holds a wasted jar and a wasted queen opens with no question, and they're gone" {
  tab = open_save(
    `{"seed":5,"rules":"third","moves":[{"tend":["bramble","feed"]},{"tend":["bramble","give_queen"]}]}`
  )
  tab.press("1")
  expect question(tab) is none and tab.is_visible("2 jars of syrup")
  expect tab.is_visible("No spare queen left")
}

test "in an older season, Q asks nothing and does nothing" {
  tab = open_on_day(1, rules: each(Rules.first, Rules.second))
  tab.press("2")
  before = (tab.screen(), save(tab))
  tab.press("q")
  expect (tab.screen(), save(tab)) == before
}

fn expect_an_idle_yes(tab: BrowserTab) {
  before = save(tab)
  tab.click("Do it anyway")
  expect question(tab) is none and save(tab) == before and not tab.screen().contains("You set")
}

test "a yes does nothing once another tab has ended the day" {
  (tab, other) = (open_on_day(1), open_tab("/"))
  for key in ["2", "f"] { tab.press(key) }
  helpers.end_day(other)
  expect_an_idle_yes(tab)
  expect tab.is_visible("Day 2 of 24") and tab.is_visible("3 jars of syrup")
  tab.press("f")
  expect question(tab) == about_syrup
}

// A second try has the same seed, and here the very same moves.
test "a yes does nothing once another tab has started a season, even the same one" {
  (tab, other) = (open_on_day(1), open_tab("/"))
  for key in ["2", "f"] { tab.press(key) }
  other.click("Season")
  other.click(each("Start a new season", "Try this season again"))
  for label in ["Start again", "Listen to Bramble"] { other.click(label) }
  expect_an_idle_yes(tab)
  expect tab.is_visible("3 jars of syrup")
}

test "a yes does nothing once another tab has fed that hive" {
  (tab, other) = (open_on_day(1), open_tab("/"))
  for key in ["2", "f"] { tab.press(key) }
  for label in ["Listen to Bramble", "Feed", "Do it anyway"] { other.click(label) }
  expect_an_idle_yes(tab)
}

test "a yes still counts after another tab's work on the same day" {
  (tab, other) = (open_on_day(1), open_tab("/"))
  for key in ["2", "f"] { tab.press(key) }
  for key in ["1", "k", "f"] { other.press(key) }
  tab.click("Do it anyway")
  expect other.count(css(".bramble .feeder")) == 1 and other.count(css(".feeder")) == 2
}

// The last two are seasons begun by an older page, which doesn't count restarts.
test "a yes goes by the save, even in a tab that wasn't told of its change" {
  tab = open_on_day(1)
  for key in ["2", "f"] { tab.press(key) }
  listen = Move.tend(:bramble, :listen)
  saved = each(save_after([listen, :end_day]), save_after([listen], seed: 6), save_after([]))
  put_save(tab, saved, is_heard: false)
  expect_an_idle_yes(tab)
}

test "so does the question, where the tab still shows a hungry hive" {
  tab = open_on_day(1)
  tab.press("1")
  put_save(tab, save_after(nights(12)), is_heard: false)
  tab.press("f")
  expect question(tab) == "Alder won't take any syrup. Feed it anyway?"
}

test "a question loses none of a season that can't be saved" {
  tab = open_on_day(1)
  if each(true, false) { put_save(tab, "not a diary") }
  tab.set_storage_full(true)
  helpers.end_day(tab)
  for key in ["2", "f", "escape", "f"] { tab.press(key) }
  tab.click("Do it anyway")
  expect tab.is_visible("Day 2 of 24") and tab.count(css(".bramble .feeder")) == 1
}

// Each day on which season 5's cells are too young to toot, with its weather and its whole news.
const secret_days: List<(Int, Text, Text, Text)> = [
  (3, "Clover", "Cloudy, 15°C.", "Tomorrow: sunny, 19°C."),
  (4, "Clover", "Sunny, 19°C.", "Tomorrow: cloudy, 14°C."),
  (5, "Clover", "Cloudy, 14°C.", "Tomorrow: rain, 11°C."),
  (6, "Clover", "Rain, 11°C.", "You find 7 starved bees under Alder. Tomorrow: sunny, 24°C."),
  (14, "Alder", "Cloudy, 26°C.", "Tomorrow: sunny, 26°C."),
  (15, "Alder", "Sunny, 26°C.", "Tomorrow: rain, 20°C."),
  (16, "Alder", "Rain, 20°C.", "Tomorrow: sunny, 28°C."),
  (17, "Alder", "Sunny, 28°C.", "Tomorrow: cloudy, 26°C."),
]

// Whole texts are compared, so that any word that's added fails.
test "until toots are due, no news, note, question or story tells living cells from dead" {
  set_time_limit(120s)
  (day, name, weather, news) = each(secret_days)
  tab = open_on_day(day)
  expect tab.texts(css(".news")) == [news]
  tab.click("Listen to {name}")
  expect tab.attribute("Give the queen", "aria-description") == "Your one spare queen"
  tab.click("Give the queen")
  expect tab.texts(css("dialog"))
    == ["{name} might kill her. Give her anyway? Keep her Do it anyway"]
  tab.click("Keep her")
  helpers.end_day(tab)
  for label in ["Recordings", "{name}, day {day}"] { tab.click(label) }
  expect tab.is_visible("The truth is sealed")
  expect tab.texts(css(".story")) == ["{weather} You listened."]
}
