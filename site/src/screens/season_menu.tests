import json
import test_tabs { BrowserTab, open_tab, role }

import ../audio/speaker { Speaker }
import ../helpers {
  FakeSpeaker, end_day, open_on_day, put_save, question, save, save_after, saved_diary,
}
import ../rules/fixtures { nights, usual_seed }

with test_tabs, Speaker = FakeSpeaker {}

test "skipping to the harvest leaves the bees alone" {
  tab = open_on_day(3)
  tab.click("Season")
  tab.click("Skip to the harvest")
  tab.click("Leave them to it")
  expect tab.is_visible("12 jars of honey")
  tab.click("Replay it beside the truth")
  expect tab.is_visible("Alder on day 1")
}

test "a season starts again only after a yes" {
  tab = open_on_day(1)
  first_morning = tab.screen()
  tab.click("Listen to Alder")
  end_day(tab)
  for answer in ["Cancel", "Start again"] {
    expect tab.is_visible("Day 2 of 24")
    tab.click("Season")
    tab.click("Try this season again")
    tab.click(role(:button, answer))
  }

  expect tab.screen() == first_morning
}

test "another season has other bees" {
  tab = open_on_day(25)
  tab.click("Keep another season")
  tab.click("Start again")
  expect tab.is_visible("Day 1 of 24")
  expect saved_diary(tab).seed != usual_seed
}

// The rest are of a yes when another tab has been at the season meanwhile.
table Choice   | label: Str              | day: Int | yes: Str {
  skip         | "Skip to the harvest"   | 20       | "Leave them to it"
  try_again    | "Try this season again" | 20       | "Start again"
  start_new    | "Start a new season"    | 20       | "Start again"
  keep_another | "Keep another season"   | 25       | "Start again"
}

fn ask(tab: BrowserTab, choice: Choice) {
  if choice != :keep_another { tab.click("Season") }
  tab.click(choice.label)
}

test "a yes just closes its question once another tab has started a season, even the same one" {
  set_time_limit(120s)
  (choice, restart) = (each(Choice.all), each(Choice.start_new, Choice.try_again))
  (tab, other) = (open_on_day(choice.day), open_tab("/"))
  ask(tab, choice)
  ask(other, restart)
  other.click(restart.yes)
  end_day(other)
  before = save(other)
  tab.click(choice.yes)
  expect question(tab) is none and save(tab) == before
  expect tab.is_visible("Day 2 of 24") and other.is_visible("Day 2 of 24")
}

// The tab still shows the old season, so that's the one that she takes the question to be about.
test "so it does in a tab that wasn't told, whether the start came before the question or after" {
  set_time_limit(120s)
  (choice, seed, is_asked_first) = (each(Choice.all), each<u32>(5, 6), each(true, false))
  tab = open_on_day(choice.day)
  var started = saved_diary(tab)
  started.start_over(seed)

  // A second try has then made the very same moves.
  started.moves = nights(choice.day - 1)
  if is_asked_first { ask(tab, choice) }
  put_save(tab, json.encode(started), is_heard: false)
  if not is_asked_first { ask(tab, choice) }
  tab.click(choice.yes)
  expect question(tab) is none and save(tab) == json.encode(started)
}

test "a yes still counts if another tab has only played on, whether or not this one was told" {
  set_time_limit(120s)
  choice = each(Choice.skip, Choice.try_again)
  tab = open_on_day(20)
  ask(tab, choice)
  played_on = save_after(nights(20))
  put_save(tab, played_on, is_heard: each(true, false))
  tab.click(choice.yes)
  saved = saved_diary(tab)
  expect saved.seed == usual_seed and saved.moves == nights(if choice == :skip { 24 } else { 0 })
  expect tab.is_visible(if choice == :skip { "12 jars of honey" } else { "Day 1 of 24" })
}

test "a yes counts in a season that can't be saved" {
  set_time_limit(120s)
  tab = open_on_day(20)
  tab.set_storage_full(true)
  end_day(tab)
  for (choice, shown) in [(Choice.skip, "12 jars of honey"), (Choice.try_again, "Day 1 of 24")] {
    ask(tab, choice)
    tab.click(choice.yes)
    expect tab.is_visible(shown)
  }
}
