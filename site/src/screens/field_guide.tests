import test_tabs { css, open_tab }

import ../audio/speaker { Speaker }
import ../helpers { FakeSpeaker, playing }

with test_tabs, Speaker = FakeSpeaker {}

test "every layer has an entry that plays it and nothing else" {
  tab = open_tab("/")
  tab.click("Field guide")
  expect playing().is_empty()
  for layer in Layer.all {
    tab.click(words(layer).bees)
    expect playing() is [:hum(notes)]
      and not notes.is_empty()
      and notes.all(note => note.layer == layer)
  }

  tab.click("In the whole hive")
  expect playing() == [helpers.hum_of(Example.queenless.colony())]
  tab.click("Queen rearers")
  expect playing() is [:hum(whole)] and whole.any(note => note.layer == :nursing)
}

test "the two knocks last as long as the guide says" {
  (label, seconds) = each(("Well fed", 1.0), ("Starving", 5.0))
  tab = open_tab("/")
  tab.click("Field guide")
  tab.click(label)
  expect playing() == [:knock(6, seconds)] and tab.count(css(".roar.sounding")) == 1
}
