import test_tabs { css, open_tab, wait }

import ../helpers { end_day, open_on_day }

with test_tabs

test "a first visit starts a season, which is still there after a reload" {
  tab = open_tab("/")
  expect tab.is_visible("Day 1 of 24")
  end_day(tab)
  before = tab.screen()
  tab.reload()
  expect tab.is_visible("Day 2 of 24") and tab.screen() == before
}

test "the calendar follows the days, and the forecast comes true" {
  tab = open_on_day(8)
  expect tab.texts(css(".calendar [aria-current=true]")) == ["Apple blossom"]
  expect tab.count(css(".calendar .past")) == 7
  forecast = tab.texts(css(".news"))[0].lower_ascii()
  end_day(tab)
  expect forecast == "tomorrow: {tab.texts(css(".today p"))[0].lower_ascii()}."
}

test "a double click ends only one day" {
  tab = open_on_day(1)
  tab.double_click("End the day")
  wait(5s)
  expect tab.is_visible("Day 2 of 24")
}

test "two tabs that end the day together end only one" {
  (first, second) = (open_on_day(1), open_tab("/"))
  first.click("End the day")
  second.click("End the day")
  wait(5s)
  expect first.is_visible("Day 2 of 24") and second.is_visible("Day 2 of 24")
}

test "a swarm is in the news and in the tree for one morning" {
  tab = open_on_day(11)
  expect tab.texts(css(".news .danger"))
    == ["Bramble has swarmed. Half its bees have left, with half its honey."]
  expect tab.count(css(".swarm")) == 1
  end_day(tab)
  expect tab.count(css(".news .danger")) == 0 and tab.count(css(".swarm")) == 0
}

test "the season goes on when nothing can be saved" {
  tab = open_on_day(1)
  tab.set_storage_full(true)
  end_day(tab)
  end_day(tab)
  expect tab.is_visible("Day 3 of 24")
}

test "no news tells of a lost queen" {
  expect open_on_day(each(3, 14)).count(css(".news .danger")) == 0
}

test "a colony that dwindles to nothing is in the news for one morning, and isn't called starved" {
  tab = open_on_day(22, seed: 20)
  for is_told in [false, true, false] {
    expect tab.texts(css(".news .danger")).filter(line => line.contains("Clover")).join(" ")
      == if is_told {
        "Clover has died out. The last of its bees grew old, with none to follow them."
      } else {
        ""
      }

    end_day(tab)
  }
}

test "the news has each hive's mishap in turn, and then the outlook" {
  expect open_on_day(19).texts(css(".news p")) == [
    "You find 26 starved bees under Alder.",
    "You find 14 starved bees under Bramble.",
    "The limes are dripping with nectar, and the hottest days are here. This is the crop.",
  ]
  expect open_on_day(20).texts(css(".news p"))
    == ["The last of Alder's bees have starved.", "Tomorrow: cloudy, 26°C."]
  expect open_on_day(24).texts(css(".news p")) == ["This is the last day before the harvest."]
}
