#!/usr/bin/env python3
"""Checks the pixels of the built page, in Chromium's light and dark high-contrast themes.

The page tests can neither turn those on nor read a screen's colors.
"""
import json
import os
import pathlib
import signal
import sys

sys.dont_write_bytecode = True
import chromium

HERE = pathlib.Path(__file__).parent
SCRIPTS = ";".join((HERE / name).read_text() for name in ["tape.js", "camera.js"])
HIGH_CONTRAST = ["light", "dark"]


def nights(count):
    return ["end_day"] * count


def show(tab, moves, *labels):
    """Opens the page tests' season after those moves, and clicks those controls."""
    diary = json.dumps({"seed": 5, "rules": "third", "moves": moves})
    tab.load(f"{SCRIPTS}\nlocalStorage.clear(); localStorage.diary = {json.dumps(diary)}")
    for label in ["Apiary", *labels]:
        tab.run(f"use({json.dumps(label)})")


def set_theme(tab, theme):
    features = {
        "forced-colors": "none" if theme == "usual" else "active",
        "prefers-color-scheme": "light" if theme == "light" else "dark",
    }
    tab.call("Emulation.setEmulatedMedia", features=[{"name": n, "value": v} for n, v in features.items()])
    tab.run("camera.hold_still()")


def photograph(tab, **options):
    png = tab.call("Page.captureScreenshot", optimizeForSpeed=True, **options)["data"]
    tab.run(f"camera.develop({json.dumps(png)})")


def colors(tab, theme, selector):
    """The color in the middle of each match, or of the dot that it begins with."""
    set_theme(tab, theme)
    photograph(tab)
    return tab.run(f"camera.colors({json.dumps(selector)})")


def test_each_of_brambles_days_has_its_bar_of_jobs(tab):
    show(tab, nights(24), "Recordings")
    for day in ["Bramble, day 1", "Bramble, day 10"]:
        tab.run(f"use({json.dumps(day)})")
        assert tab.run("document.querySelectorAll('[aria-label^=Bramble] .bar:has(i)').length") == 24
        bands = ".take[aria-label^=Bramble][aria-pressed=false] i"
        usual = colors(tab, "usual", bands)
        assert len(set(usual)) >= 6
        for theme in HIGH_CONTRAST:
            assert colors(tab, theme, bands) == usual, theme


def test_the_roll_call_shows_each_jobs_color_on_the_comb(tab):
    show(tab, nights(24), "Recordings", "Bramble, day 10")
    for theme in HIGH_CONTRAST:
        key = colors(tab, theme, ".tally")
        on_comb = tab.run("""[...document.querySelectorAll(".tally")]
            .map(line => getComputedStyle(document.querySelector(`.comb .${line.classList[1]}`)).fill)""")
        assert len(set(key)) == 8 and key == on_comb, theme


def test_a_day_that_was_looked_into_has_a_bar_and_the_rest_have_seals(tab):
    show(tab, [*nights(8), {"tend": ["bramble", "open"]}, "end_day"], "Recordings")
    for theme in HIGH_CONTRAST:
        assert colors(tab, theme, ".bar.sealed") == ["rgb(242, 181, 68)"] * 26, theme
        bands = colors(tab, theme, ".bar i")
        assert len(set(bands)) >= 3 and bands == colors(tab, "usual", "[aria-label='Bramble, day 9'] i"), theme


def test_the_calendar_tells_past_days_from_today_and_those_to_come(tab):
    show(tab, nights(9))
    for theme in HIGH_CONTRAST:
        days = colors(tab, theme, ".days i")
        assert len(set(days)) == 3 and days == [days[0]] * 9 + [days[9]] + [days[10]] * 14, theme


def give_up(*_):
    raise TimeoutError("the page hasn't answered, or a control is missing")


signal.signal(signal.SIGALRM, give_up)
signal.alarm(120)
with chromium.open_site(os.environ["SITE"]) as opened:
    opened.call("Emulation.setDeviceMetricsOverride", width=1280, height=1100, deviceScaleFactor=1, mobile=False)
    for name, test in list(globals().items()):
        if name.startswith("test_"):
            print(name, flush=True)
            signal.alarm(300)
            test(opened)
