// A yes to skipping or starting again, when another tab has been at the season meanwhile.
import test_tabs { BrowserTab, open_tab }

import ../audio/speaker { Speaker }
import ../helpers { FakeSpeaker, end_day, open_on_day, question, save }

with test_tabs, Speaker = FakeSpeaker {}

table Choice   | label: Str              | day: Int | yes: Str {
  skip         | "Skip to the harvest"   | 20       | "Leave them to it"
  try_again    | "Try this season again" | 20       | "Start again"
  start_new    | "Start a new season"    | 20       | "Start again"
  keep_another | "Keep another season"   | 25       | "Start again"
}

fn ask(tab: BrowserTab, choice: Choice) {
  if choice != :keep_another { tab.click("Season") }
  tab.click(choice.label)
}

test "a yes just closes its question once another tab has started a season, even the same one" {
  set_time_limit(120s)
  (choice, restart) = (each(Choice.all), each(Choice.start_new, Choice.try_again))
  (tab, other) = (open_on_day(choice.day), open_tab("/"))
  ask(tab, choice)
  ask(other, restart)
  other.click(restart.yes)
  end_day(other)
  before = save(other)
  tab.click(choice.yes)
  expect question(tab) is none and save(tab) == before
  expect tab.is_visible("Day 2 of 24") and other.is_visible("Day 2 of 24")
}
