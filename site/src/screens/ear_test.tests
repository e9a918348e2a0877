import test_tabs { css, open_tab }

import ../audio/speaker { Clip, Speaker }
import ../helpers { FakeSpeaker, playing }

with test_tabs, Speaker = FakeSpeaker {}

fn guess_by_ear() -> Text {
  [:hum(notes)] = playing() else panic("one hum should be playing")
  if notes.any(note => note.layer == :searching) { return "Queenless" }
  if notes.any(note => note.layer == :begging) { return "Hungry" }
  if notes.any(note => note.layer == :fanning) { return "Hot" }
  if notes.any(note => note.layer == :idling) { "Swarming" } else { "Content" }
}

test "someone who goes by the sound is always right, and a wrong guess doesn't score" {
  tab = open_tab("/")
  tab.click("Ear test")
  tab.click("Play a colony")
  for _ in 0..12 {
    expect tab.count(css(".notes path")) == 0
    tab.click(guess_by_ear())
    expect tab.has_text(css(".outcome"), "Yes,") and tab.count(css(".notes path")) > 0
    tab.click("Next colony")
  }

  tab.double_click(if guess_by_ear() == "Hot" { "Hungry" } else { "Hot" })
  expect tab.has_text(css(".outcome"), "No,") and tab.texts(css(".score")) == ["12 of 13 right"]
}

test "an answer doesn't always sound the same, so it can't be learned by heart" {
  set_time_limit(120s)
  tab = open_tab("/")
  for label in ["Ear test", "Play a colony"] { tab.click(label) }
  var heard = List<Clip>()
  for _ in 0..5 * Guess.all.size {
    if not heard.has(playing()[0]) { heard.push(playing()[0]) }
    for label in ["Hot", "Next colony"] { tab.click(label) }
  }

  expect heard.size > 2 * Guess.all.size
}
