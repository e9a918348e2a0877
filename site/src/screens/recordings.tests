import random
import test_tabs { BrowserTab, css, wait }

import ../audio/speaker { Clip, Speaker }
import ../helpers {
  FakeSpeaker, colony_on_day, end_day, hum_of, open_after, open_on_day, playing, put_save,
  save_after,
}
import ../rules/fixtures { nights, usual_seed }
import ../rules/jobs { Job }
import ../rules/rulebook { Rules }
import ../rules/diary { Diary }
import ../rules/season { Deed, Move }

with test_tabs, Speaker = FakeSpeaker {}

test "there's nothing to replay on the first day" {
  tab = open_on_day(1)
  tab.click("Listen to Alder")
  tab.click("Recordings")
  expect tab.is_visible("No recordings yet") and playing().is_empty()
}

test "a recording plays just what the keeper heard, with her knock" {
  tab = open_on_day(1)
  tab.click("Listen to Alder")
  tab.click("Knock once")
  heard = playing()
  tab.click("Feed")
  end_day(tab)
  tab.click("Recordings")
  tab.click("The morning's knock")
  expect heard.size == 2 and playing() == heard
  expect tab.has_text(css(".story"), "You listened, knocked and fed it.")
  wait(5s)
  tab.click("Pause")
  expect playing().is_empty()
  tab.click("Play")
  expect playing() == [heard[0]]
}

fn expect_to_play(tab: BrowserTab, bees: Colony) {
  expect playing() == [hum_of(bees)]
  expect Layer.all.map(layer => tab.count(css(".disc .{layer.name} path")))
    == Layer.all.map(layer => Int(Sound.of(bees).voices(layer)))
}

test "every recording plays and traces its own hive's own morning" {
  set_time_limit(120s)
  name = each(Name.all)
  tab = open_on_day(24)
  tab.click("Recordings")
  for day in 1..=23 {
    tab.click("{name.label}, day {day}")
    expect tab.is_visible("{name.label} on day {day}")
    expect_to_play(tab, colony_on_day(day, name))
  }
}

test "the truth beside a recording is of the bees who made it" {
  set_time_limit(120s)
  tab = open_on_day(25)
  tab.click("Recordings")
  for (name, day) in [
    (Name.bramble, 10),
    (Name.bramble, 11),
    (Name.clover, 11),
    (Name.alder, 13),
    (Name.clover, 24),
  ] {
    bees = colony_on_day(day, name)
    tab.click("{name.label}, day {day}")
    expect_to_play(tab, bees)
    expect tab.texts(css(".vitals dd"))[0] == "{bees.workers.size}"
    for job in Job.all {
      expect tab.count(css(".comb .bee.{job.name}")) == bees.count(job)
      expect tab.count(css(".take[aria-pressed=true] .{job.name}")) == min(bees.count(job), 1)
    }

    // This is left on, to see that the next recording is played whole.
    tab.click("Nurses: {bees.count(:nursing)}")
    expect tab.count(css(".bee.dimmed")) == bees.workers.size - bees.count(:nursing)
    expect_to_play(tab, Colony {
      ..bees,
      workers: bees.workers.filter(bee => bee.job == :nursing),
      succession: :queen_only,
    })
  }
}

test "each recording has the roar of its own morning" {
  moves: List<Move> = [
    :tend(:alder, :feed), :tend(:alder, :knock), :end_day, :tend(:alder, :knock), :end_day,
  ]
  alder = Diary(usual_seed, moves: moves).replay().hive(:alder)
  tab = open_after(moves)
  tab.click("Recordings")

  // Alder has one day's food on the first morning, and five on the second.
  for (day, seconds) in [(1, 4.2), (2, 1.0)] {
    tab.click("Alder, day {day}")
    morning = hum_of(alder.recordings[day - 1].morning)
    expect playing() == [morning]
    tab.click("The morning's knock")
    expect playing() == [morning, :knock(7, seconds)]
  }
}

test "playing day by day moves the sound on too" {
  tab = open_on_day(12)
  for label in ["Recordings", "Bramble, day 7", "Play day by day"] { tab.click(label) }
  wait(1s)
  for day in 7..=11 {
    expect_to_play(tab, colony_on_day(day, :bramble))
    wait(3s)
  }
}

test "until the harvest, the truth is shown only where the keeper looked" {
  tab = open_on_day(2)
  tab.click("Listen to Clover")
  tab.click("Look inside")
  tab.click("Close the hive")
  end_day(tab)
  tab.click("Recordings")
  expect tab.is_visible("The truth is sealed") and tab.count(css(".comb, .tinted")) == 0
  expect tab.count(css(".bar.sealed")) == 5
  tab.click("Clover, day 2")
  expect tab.is_visible("It was cold") and tab.count(css(".comb, .tinted")) == 2
  expect tab.count(css("[aria-pressed=true] .sealed")) == 0
  tab.click("Alder, day 2")
  expect tab.is_visible("The truth is sealed") and tab.count(css(".comb, .tinted, .tally")) == 0
  expect tab.count(css("[aria-pressed=true] .sealed")) == 1 and tab.count(css(".sealed i")) == 0
}

test "after the harvest, every recording has its truth" {
  tab = open_on_day(25)
  tab.click("Recordings")
  expect tab.count(css(".bar")) == 72 and tab.count(css(".bar.sealed")) == 0
  expect tab.is_visible("It was hungry")
  expect tab.texts(css(".vitals dd")) == ["127", "1 day", "35°C", "66% full"]
  expect tab.texts(css(".tally i")) == ["whimpers", "rattle", "swoops", "hum", "roar, if knocked"]
  expect tab.texts(css(".tally b")) == ["9", "2", "64", "45", "7"]

  // A full bar is 280 workers.
  expect (tab.attribute(css(".take[aria-pressed=true] .begging"), "style") else "").contains("3.2%")
  tab.click("Bramble, day 10")
  expect tab.is_visible("It was warm, crowded and about to swarm")
  expect tab.texts(css(".story")) == ["Sunny, 25°C. You didn't visit. It swarmed that evening."]
  expect tab.count(css(".take[aria-pressed=true] .swarmed")) == 1
}

test "one job can be heard and seen alone" {
  tab = open_on_day(25)
  tab.click("Recordings")
  whole = playing()
  tab.click("Beggars: 9")
  expect playing() is [:hum(notes)]
    and notes.size == 5
    and notes.all(note => note.layer == :begging)
  expect tab.count(css(".bee.dimmed")) == 127 - 9
  tab.click("Beggars: 9")
  expect playing() == whole
}

test "playing day by day stops at the last recording, and starts over from there" {
  tab = open_on_day(4)
  tab.click("Recordings")
  tab.click("Play day by day")
  wait(4s)
  expect tab.is_visible("Alder on day 2")
  wait(20s)
  expect tab.is_visible("Alder on day 3")
  tab.click("Play day by day")
  expect tab.is_visible("Alder on day 1")
}

test "starting over while a recording plays leaves nothing playing" {
  tab = open_on_day(9)
  tab.click("Recordings")
  tab.click("Clover, day 7")
  tab.click("Season")
  tab.click("Start a new season")
  tab.click("Start again")
  expect tab.is_visible("No recordings yet") and playing().is_empty()
}

test "the news and the recording agree on how many bees starved" {
  bees = colony_on_day(5, :alder)
  gathered = (bees.count(:foraging) + 2 * bees.count(:dancing)) * bees.weather.nectar()
  starved = (bees.workers.size - bees.stores - gathered) / 2
  tab = open_on_day(6)
  expect tab.texts(css(".news .danger")) == ["You find {starved} starved bees under Alder."]
  tab.click("Recordings")
  tab.click("Alder, day 5")
  expect tab.has_text(css(".story"), " {starved} bees starved that night.")
  expect tab.count(css(".starved")) == 1 and tab.count(css("[aria-pressed=true] .starved")) == 1
}

test "a knock and a mark belong to their own day and hive" {
  tab = open_on_day(2)
  for step in ["Listen to Clover", "Knock once", "Feed", "Shade"] { tab.click(step) }
  end_day(tab)
  tab.click("Recordings")
  expect tab.is_visible("Clover on day 1") and not tab.is_visible("The morning's knock")
  tab.click("Clover, day 2")
  expect tab.is_visible("The morning's knock")
  expect tab.count(css(".mark")) == 2 and tab.count(css("[aria-pressed=true] .mark")) == 2
}

// This is what a tab finds when it wakes, or is gone back to, after play went on in another.
fn find_season(tab: BrowserTab, days_ended: Size) { put_save(tab, save_after(nights(days_ended))) }

test "the recordings are still there after another tab has begun a shorter season" {
  tab = open_on_day(10)
  for label in ["Recordings", "Bramble, day 8"] { tab.click(label) }
  find_season(tab, 2)
  expect tab.count(css(".take")) == 6
}

test "whatever season takes this one's place, one of its recordings is chosen and played whole" {
  set_time_limit(120s)
  (chosen, days_ended) = (each(1, 3), each(0..=4))
  look: List<Move> = [:tend(:alder, :open), :end_day]
  tab = open_after(look + look + look)
  for label in ["Recordings", "Alder, day {chosen}"] { tab.click(label) }
  tab.click(css(".solo", showing: "Nurses"))
  find_season(tab, days_ended)
  expect tab.count(css(".take")) == 3 * days_ended
  expect tab.is_visible("No recordings yet") == (days_ended == 0)
  marked = List
    .filled_by(days_ended, day => day + 1)
    .filter(day => tab.attribute("Alder, day {day}", "aria-pressed") == "true")
  expect marked.size == min(days_ended, 1)
  expect playing() == marked.map(day => hum_of(colony_on_day(day, :alder)))
}

test "someone who kept her bees by ear alone can see the trace after the harvest" {
  tab = open_on_day(24)
  for label in ["Listen to Alder", "Ears only"] { tab.click(label) }
  end_day(tab)
  for label in ["Replay it beside the truth", "Trace"] { tab.click(label) }
  expect tab.count(css(".disc .notes path")) > 0
}

test "at a hive or a recording, the hum and the knock get just the help that's chosen there" {
  set_time_limit(120s)
  (screen, aid) = (each("Apiary", "Recordings"), each(preferences.Aid.all))
  tab = open_after([:tend(:alder, :knock), :end_day, :tend(:alder, :knock)])
  for label in ["Listen to Alder", screen, aid.label] { tab.click(label) }
  expect (tab.count(css(".disc .notes path")) > 0) == (aid != :ears)
  expect (tab.count(css("figcaption")) == 1) == (aid == :words)
  expect (tab.count(css(".roar")) == 1) == (aid == :trace)
  said = tab.texts(css(".answer:not(.sr-only)"))
  expect said.any(line => line.starts_with("The roar settles in")) == (aid == :words)
}

test "a colony that was hungry in the morning doesn't replay a well-fed roar" {
  tab = open_on_day(1, rules: each(Rules.first, rulebook.newest))
  for label in ["Listen to Alder", "Feed", "Knock once"] { tab.click(label) }
  expect playing() is [_, roar] and roar == :knock(7, 1.0)
  wait(2s)
  expect tab.texts(css(".answer")) == ["The roar settles in 1.0 seconds."]
  for label in ["Look inside", "Close the hive"] { tab.click(label) }
  end_day(tab)
  tab.click("Recordings")
  expect tab.is_visible("It was hungry")
  expect tab.texts(css(".answer")) == ["The roar settles in 4.2 seconds."]
  tab.click("The morning's knock")
  expect playing() is [_, replayed] and replayed == :knock(7, 4.2)
  tab.click("Bramble, day 1")
  expect tab.count(css(".knock")) == 0
}

// All that's heard, traced and captioned of a hive and its knock, just after the knock is pressed.
fn impressions(tab: BrowserTab) -> (List<Clip>, List<Int>, Text?, List<Text>) {
  heard = playing()
  wait(6s)
  tab.click("Trace")
  notes = Layer.all.map(layer => tab.count(css(".disc .{layer.name} path")))
  roar = tab.attribute(css(".roar"), "points")
  tab.click("Captions")
  (heard, notes, roar, tab.texts(css("figcaption, .answer")))
}

// Alder is hungry on day 1, and hot too on day 17. Bramble is about to swarm on day 10.
test "whatever was done and in whatever order, a recording is what an early riser would have heard" {
  set_time_limit(120s)
  (name, day) = each((Name.alder, 1), (Name.alder, 17), (Name.bramble, 10))
  before = nights(day - 1)
  tab = open_after(before)
  for label in ["Listen to {name.label}", "Knock once"] { tab.click(label) }
  at_dawn = impressions(tab)

  // Each order is tried backward too, so every deed comes both before and after the knock.
  var rng = random.new(u32(day))
  drawn = List.filled_by(2, _ => rng.sample(Deed.all, Deed.all.size))
  for deeds in drawn + drawn.map(order => order.reversed()) {
    moves = before + deeds.map(deed => Move.tend(name, deed)) + [Move.end_day]
    put_save(tab, save_after(moves))
    for label in ["Recordings", "{name.label}, day {day}"] { tab.click(label) }
    tab.click(css(".knock button"))
    expect impressions(tab) == at_dawn
  }
}

test "the moan is captioned, and can be heard alone" {
  tab = open_on_day(25)
  for label in ["Recordings", "Clover, day 3", "Captions"] { tab.click(label) }
  expect_to_play(tab, colony_on_day(3, :clover))
  expect tab.texts(css("figcaption")) == ["clear swoops, faint rattle, clear ticking, loud moan"]
  expect tab.count(css(".comb .bee.searching")) == 71
  tab.click("Searchers: 71")
  expect playing() is [:hum(notes)]
    and notes.size == 8
    and notes.all(note => note.layer == :searching)
  expect tab.count(css(".bee.dimmed")) == 142 - 71 and tab.texts(css("figcaption")) == ["loud moan"]
}
