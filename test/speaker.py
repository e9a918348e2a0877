#!/usr/bin/env python3
"""Checks the samples that reach the real speaker, when the built page is played in Chromium.

The page tests stop at the Speaker port, since they can't hear. This covers what's behind it.
"""
import array
import base64
import math
import random
import sys

sys.dont_write_bytecode = True
from harness import nights, open_after, run_tests, use

RATE = 24_000

# These are root mean squares, where full scale is 1.
LOUD = 0.02
SILENT = 0.00001


def record(tab, *steps, day=9, rules="first"):
    """Opens the page tests' season on that day, and returns the samples of each wait.

    A step is a control's label, a slider's label and value, seconds to wait, or a function of the tab.
    """
    open_after(tab, nights(day - 1), "tape.js", rules)
    spans = []
    for step in steps:
        match step:
            case str():
                use(tab, step)
            case (label, value):
                use(tab, label, value)
            case int():
                spans.append(tab.run(f"tape.run({step})"))
            case _:
                step(tab)
    samples = array.array("f", base64.b64decode(tab.run("tape.finish()")))
    return [samples[start:end] for start, end in spans]


def lock_phone(tab):
    tab.run("tape.context.suspend()")


def amplify(times):
    """A step that makes every later clip that much louder than the synthesizer made it."""
    return lambda tab: tab.run(f"tape.boost = {times}")


def level(samples):
    return math.sqrt(sum(sample * sample for sample in samples) / max(len(samples), 1))


def peak(samples):
    return max(map(abs, samples))


def difference(one, other):
    return [a - b for a, b in zip(one, other, strict=True)]


def level_near(samples, pitch):
    """The level that's left after a band-pass filter, which is run three times."""
    tuning = 2 * math.sin(math.pi * pitch / RATE)
    for _ in range(3):
        low, band, filtered = 0, 0, []
        for sample in samples:
            low += tuning * band
            band += tuning * (sample - low - 0.3 * band)
            filtered.append(0.3 * band)
        samples = filtered
    return level(samples)


def test_a_hum_is_heard_and_comes_round_every_six_seconds(tab):
    before, _, hum = record(tab, 1, "Listen to Alder", 1, 18)
    first, third = hum[:6 * RATE], hum[12 * RATE:]
    assert level(before) < SILENT
    assert level(first) > LOUD, "the page is silent"
    assert level(difference(first, third)) < SILENT, "the hum doesn't loop"


def test_each_warning_of_a_swarm_reaches_the_speaker_at_its_pitch(tab):
    # Bramble is calm on day 1, growls on day 6, ticks on day 7 and toots on day 9.
    hums = {day: record(tab, "Listen to Bramble", 6, day=day)[0] for day in [1, 6, 7, 9]}
    for pitch, before, after in [(74, 1, 6), (3000, 6, 7), (570, 7, 9)]:
        assert level_near(hums[after], pitch) > 1.7 * level_near(hums[before], pitch), pitch


def test_the_moan_and_its_toots_reach_the_speaker(tab):
    # Clover is calm on day 2, moans from day 3 and toots on day 7.
    hums = {day: record(tab, "Listen to Clover", 6, day=day, rules="third")[0] for day in [2, 3, 6, 7]}
    for pitch, before, after in [(235, 2, 3), (570, 6, 7)]:
        assert level_near(hums[after], pitch) > 1.7 * level_near(hums[before], pitch), pitch


def test_one_hive_is_not_heard_over_the_next(tab):
    _, alone = record(tab, "Listen to Bramble", 1, 6)
    *_, after = record(tab, "Listen to Alder", "Knock once", 1, "Listen to Bramble", 1, 6)
    assert level(alone) > LOUD
    assert level(difference(after, alone)) < SILENT, "Alder can still be heard"


def test_leaving_a_hive_brings_silence(tab):
    for leave in ["Listen to Alder", "Field guide"]:
        hum, _, after = record(tab, "Listen to Alder", "Knock once", 1, leave, 1, 6, day=1)
        assert level(hum) > LOUD and level(after) < SILENT, leave


def test_a_knock_roars_once_over_the_hum(tab):
    # Alder's first roar takes 4.2 seconds to settle.
    _, hum = record(tab, "Listen to Alder", 1, 10, day=1)
    _, both = record(tab, "Listen to Alder", 1, "Knock once", 10, day=1)
    knock = difference(both, hum)
    assert level(knock[:RATE // 100]) > 10 * LOUD, "the knuckle doesn't land sharply"
    assert level(knock[2 * RATE:3 * RATE]) > LOUD, "the roar doesn't linger"
    assert level(knock[RATE * 9 // 2:]) < SILENT, "the roar doesn't end, or has cut off the hum"


def test_the_volume_counts_before_and_during_a_hum(tab):
    _, full = record(tab, ("Volume", 100), "Listen to Alder", 1, 2)
    _, half, _, muted = record(tab, ("Volume", 50), "Listen to Alder", 1, 2, ("Volume", 0), 1, 2)
    assert level(full) > LOUD
    assert abs(level(half) - level(full) / 4) < SILENT
    assert level(muted) < SILENT


def test_a_knock_over_a_loud_hum_stays_under_full_scale_and_can_be_counted(tab):
    for name, day in [("Bramble", 10), ("Clover", 7)]:
        steps = [("Volume", 100), f"Listen to {name}", 1]
        _, hum = record(tab, *steps, 6, day=day, rules="third")
        _, both = record(tab, *steps, "Knock once", 6, day=day, rules="third")
        assert peak(both) <= 1, f"{name} peaks at {peak(both)}"
        assert level(both[:RATE]) > 1.5 * level(hum[:RATE]), "the roar doesn't stand out"
        assert level(difference(both, hum)[5 * RATE:]) < SILENT, "the hum isn't as it was"


def test_the_guides_two_knocks_over_a_hum_stay_under_full_scale(tab):
    for volume in [85, 100]:
        steps = ["Field guide", "Queen rearers", "In the whole hive", 1, "Starving", 1, "Well fed", 5]
        assert max(map(peak, record(tab, ("Volume", volume), *steps))) <= 1, volume


def test_no_clips_go_over_full_scale_however_loud_or_many(tab):
    # Each screen that makes a sound, and the controls there that start one.
    screens = [
        (["Listen to Bramble"], ["Listen to Alder", "Listen to Bramble", "Listen to Clover"]),
        (["Listen to Clover"], ["Knock once", "Feed", "Shade"]),
        (["Recordings"], [f"Bramble, day {day}" for day in range(6, 10)]),
        (["Field guide", "Searchers"], ["Alone", "In the whole hive", "Well fed", "Starving"]),
        (["Ear test"], ["Play a colony"]),
    ]
    draw = random.Random(1)
    for way_in, controls in screens:
        for boost in [1, 3, 1000]:
            # A clip that's stopped takes a while to fade, so these all pile up.
            steps = [amplify(boost), ("Volume", 100), *way_in, 1, *draw.sample(controls, len(controls)), 1]
            spans = record(tab, *steps, ("Volume", draw.randint(1, 99)), 1, day=10, rules="third")
            loudest = max(peak(span) for span in spans if span)
            assert LOUD < loudest <= 1, f"{way_in} peaks at {loudest}, with clips {boost} times as loud"


def test_a_loud_hum_keeps_its_level_at_the_usual_volume(tab):
    _, hum = record(tab, "Listen to Bramble", 1, 6, day=10, rules="third")
    assert abs(level(hum) - 0.150) < 0.001


def test_the_next_clip_wakes_a_suspended_speaker(tab):
    _, asleep, awake = record(tab, "Listen to Alder", 1, lock_phone, 1, "Listen to Clover", 1)
    assert level(asleep) < SILENT and level(awake) > LOUD


run_tests(globals(), seconds_each=120)
