import test_tabs { BrowserTab, css, open_tab, role }

import ../audio/speaker { Speaker }
import ../helpers { FakeSpeaker, end_day, open_on_day, open_save, put_save, save }

with test_tabs, Speaker = FakeSpeaker {}

const later_save = `{"seed":5,"rules":"hundredth","moves":["end_day","end_day"]}`

fn is_told(tab: BrowserTab) -> Bool {
  tab.texts(role(:alert)).has("Your saved season couldn't be read, so this is a new one.")
}

test "the notice stays through the first moves and on every screen, until a reload" {
  tab = open_save("not a diary")
  expect tab.is_visible("Day 1 of 24") and is_told(tab)
  for label in ["Listen to Alder", "Field guide", "Ear test", "Recordings", "Apiary"] {
    tab.click(label)
    expect is_told(tab)
  }

  end_day(tab)
  expect is_told(tab)
  helpers.reload(tab)
  expect tab.is_visible("Day 2 of 24") and not is_told(tab)
  expect tab.stored(:local, "diary.unread") == "not a diary"
}

test "a reload before anything is saved tells her again, and leaves the text alone" {
  text = each("not a diary", "", "null", `{"seed":5,"moves":["end_day"`, later_save)
  tab = open_save(text)
  tab.reload()
  expect is_told(tab) and save(tab) == text
}

test "a save with later rules gives a new season, and a notice that can be dismissed" {
  tab = open_save(later_save)
  expect tab.is_visible("Day 1 of 24") and is_told(tab)
  tab.click("Dismiss")
  expect not is_told(tab)
  end_day(tab)
  expect not is_told(tab) and tab.stored(:local, "diary.unread") == later_save
}

test "starting a season from the menu ends the notice, but only after a yes" {
  tab = open_save("not a diary")
  choice = each("Start a new season", "Try this season again")
  for answer in ["Cancel", "Start again"] {
    expect is_told(tab)
    for label in ["Season", choice] { tab.click(label) }
    tab.click(role(:button, answer))
  }

  expect not is_told(tab) and tab.stored(:local, "diary.unread") == "not a diary"
  begun = tab.screen()
  tab.reload()
  expect tab.screen() == begun
}

test "there's no notice on a first visit, or for a save that reads" {
  expect not is_told(open_tab("/"))
  expect not is_told(open_on_day(13, rules: :first))
  expect not is_told(open_on_day(13))
}

test "a tab that goes on with its season doesn't call it a new one" {
  tab = open_on_day(5)
  put_save(tab, later_save)
  expect tab.is_visible("Day 5 of 24") and not is_told(tab)
  end_day(tab)
  expect tab.is_visible("Day 6 of 24") and not is_told(tab)
  expect tab.stored(:local, "diary.unread") == later_save
}

test "each of two tabs keeps its notice when the other saves the new season" {
  (first, second) = (open_save("not a diary"), open_tab("/"))
  end_day(first)
  first.click("Dismiss")
  expect second.is_visible("Day 2 of 24") and is_told(second) and not is_told(first)
}

test "a notice that's dismissed stays away when nothing can be saved" {
  tab = open_save("not a diary")
  tab.set_storage_full(true)
  tab.click("Dismiss")
  end_day(tab)
  expect tab.is_visible("Day 2 of 24") and not is_told(tab)
  expect save(tab) == "not a diary"
}

test "the notice fits a phone, and covers nothing" {
  tab = open_save("not a diary")
  tab.resize(360, 740)
  (notice, below) = (tab.bounding_box(css(".lost")), tab.bounding_box(css("main")))
  expect notice.y + notice.height <= below.y and not tab.overflows_horizontally(css("html"))
}
