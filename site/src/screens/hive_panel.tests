import test_tabs { css }

import ../audio/speaker { Clip, Speaker }
import ../helpers { FakeSpeaker, colony_on_day, end_day, hum_of, open_on_day, playing }
import ../rules/rulebook { Rules }

with test_tabs, Speaker = FakeSpeaker {}

fn hum_on_day(day: Int, name: Name) -> Clip { hum_of(colony_on_day(day, name)) }

test "the page plays just the hive that the keeper's ear is against" {
  tab = open_on_day(9)
  expect playing().is_empty()
  tab.click("Start with Alder")
  expect playing() == [hum_on_day(9, :alder)]
  tab.click("Listen to Bramble")
  expect playing() == [hum_on_day(9, :bramble)]
  expect tab.texts(css(".stand.heard")) == ["Alder", "Bramble"]
  end_day(tab)
  expect playing() == [hum_on_day(10, :bramble)]
  expect tab.texts(css(".stand.heard")) == ["Bramble"]
  tab.click("Listen to Bramble")
  expect playing().is_empty()
}

test "the keeper is drawn at the hive that's heard" {
  tab = open_on_day(1)
  for (name, x) in [(Name.alder, 180), (Name.bramble, 410), (Name.clover, 640)] {
    tab.click("Listen to {name.label}")
    expect tab.attribute(css(".hive.{name.name}"), "transform") == "translate({x} 448)"
    expect (tab.attribute(css(".keeper"), "style") else "").contains("translate({x}px")
  }
}

test "a hidden tab falls silent" {
  tab = open_on_day(1)
  tab.click("Listen to Clover")
  tab.hide()
  expect playing().is_empty()
  tab.show()
  expect playing() == [hum_on_day(1, :clover)]
}

test "the trace and the caption show what's playing, and ears only hides both" {
  tab = open_on_day(9)
  tab.click("Listen to Bramble")

  // Three days into rearing, sixteen workers tend the cells, and one queen pipes.
  expect tab.count(css(".disc .rearing path")) == 8 and tab.count(css(".disc .piping path")) == 1
  expect tab.count(css(".disc .begging path")) == 0

  // That many foragers make five voices, which is over half of the nine that would be loud.
  expect 48 < colony_on_day(9, :bramble).count(:foraging) <= 60
  tab.click("Captions")
  expect tab.texts(css("figcaption"))
    == ["loud growl, clear hum, clear swoops, clear rattle, clear toots, loud ticking"]
  tab.click("Ears only")
  expect tab.count(css(".notes path")) == 0 and tab.count(css("figcaption")) == 0
  expect Speaker.start.calls.size == 1
}

test "the volume reaches the speaker, and is remembered" {
  tab = open_on_day(1)
  tab.type("Volume", "30")
  expect Speaker.set_volume.calls.last()?.args.percent == 30
  tab.reload()
  expect tab.value("Volume") == "30"
}

test "in a season that loses no queens, neither the invitation nor a tip speaks of a moan" {
  tab = open_on_day(1, rules: each(Rules.first, Rules.second))
  expect tab.texts(css(".invitation dt"))
    == ["Falling whimpers", "A rush of air", "A growl, then ticking"]
  expect tab.texts(css(".invitation dd"))[2] == "They'll swarm. Add space."
  expect not tab.has_text(css(".invitation"), "moan")
  tab.click("Listen to Alder")
  expect tab.attribute("Add space", "data-tip") == "For a loud growl, or ticking"
  tip = tab.attribute("Look inside", "data-tip") else ""
  expect tip.starts_with("For toots, or when you have to know. It chills the hive")
  expect not tip.contains("moan")
}
