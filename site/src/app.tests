import test_tabs { css }

import ./helpers { open_on_day }

with test_tabs

test "every screen fits a phone" {
  set_time_limit(120s)
  tab = open_on_day(each(9, 25))
  tab.resize(360, 740)
  for shown in Screen.all {
    tab.click(shown.label)
    expect not tab.overflows_horizontally(css("html"))
  }
}

test "random use, with the real speaker, never breaks the page" {
  set_time_limit(120s)
  tab = open_on_day(each(1, 23))
  tab.click("Listen to Bramble")
  tab.click("Knock once")
  tab.run_random_steps(50)
  expect tab.title() == "Listening to the Hives"
}
