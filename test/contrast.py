#!/usr/bin/env python3
"""Checks the pixels of the built page, in Chromium's light and dark high-contrast themes.

The page tests can neither turn those on nor read a screen's colors.
"""
import json
import re
import sys

sys.dont_write_bytecode = True
from harness import HERE, nights, open_after, run_tests, use

HIGH_CONTRAST = ["light", "dark"]
WINDOW = {"x": 0, "y": 0, "width": 1280, "height": 1200}


def size_window(tab):
    size = {"width": WINDOW["width"], "height": WINDOW["height"]}
    tab.call("Emulation.setDeviceMetricsOverride", deviceScaleFactor=1, mobile=False, **size)


def show(tab, moves, *labels):
    """Opens the page tests' season after those moves, and clicks those controls."""
    open_after(tab, moves, "camera.js")
    for label in ["Apiary", *labels]:
        use(tab, label)


def set_theme(tab, theme):
    features = {
        "forced-colors": "none" if theme == "usual" else "active",
        "prefers-color-scheme": "light" if theme == "light" else "dark",
    }
    tab.call("Emulation.setEmulatedMedia", features=[{"name": n, "value": v} for n, v in features.items()])


def photograph(tab, part=WINDOW):
    png = tab.call("Page.captureScreenshot", optimizeForSpeed=True, clip={**part, "scale": 1})["data"]
    tab.run(f"camera.develop({json.dumps(png)}, {json.dumps(part)})")


def colors(tab, theme, selector):
    """The color in the middle of each match, or of the dot that it begins with."""
    set_theme(tab, theme)
    photograph(tab)
    return tab.run(f"camera.colors({json.dumps(selector)})")


def test_each_of_brambles_days_has_its_bar_of_jobs(tab):
    show(tab, nights(24), "Recordings")
    for day in ["Bramble, day 1", "Bramble, day 10"]:
        use(tab, day)
        assert tab.run("document.querySelectorAll('[aria-label^=Bramble] .bar:has(i)').length") == 24
        bands = ".take[aria-label^=Bramble][aria-pressed=false] i"
        usual = colors(tab, "usual", bands)
        assert len(set(usual)) >= 6
        for theme in HIGH_CONTRAST:
            assert colors(tab, theme, bands) == usual, theme


def test_the_roll_call_shows_each_jobs_color_on_the_comb(tab):
    show(tab, nights(24), "Recordings", "Bramble, day 10")
    for theme in HIGH_CONTRAST:
        key = colors(tab, theme, ".tally")
        on_comb = tab.run("""[...document.querySelectorAll(".tally")]
            .map(line => getComputedStyle(document.querySelector(`.comb .${line.classList[1]}`)).fill)""")
        assert len(set(key)) == 8 and key == on_comb, theme


def test_a_day_that_was_looked_into_has_a_bar_and_the_rest_have_seals(tab):
    show(tab, [*nights(8), {"tend": ["bramble", "open"]}, "end_day"], "Recordings")
    for theme in HIGH_CONTRAST:
        assert colors(tab, theme, ".bar.sealed") == ["rgb(242, 181, 68)"] * 26, theme
        bands = colors(tab, theme, ".bar i")
        assert len(set(bands)) >= 3 and bands == colors(tab, "usual", "[aria-label='Bramble, day 9'] i"), theme


def test_the_calendar_tells_past_days_from_today_and_those_to_come(tab):
    show(tab, nights(9))
    for theme in HIGH_CONTRAST:
        days = colors(tab, theme, ".days i")
        assert len(set(days)) == 3 and days == [days[0]] * 9 + [days[9]] + [days[10]] * 14, theme


LOOKED = [{"tend": ["bramble", deed]} for deed in ["feed", "open"]]

SCENES = [
    ([],),
    (nights(10), "Listen to Alder", "Listen to Bramble", "Knock once", "Add space", "Season"),
    (nights(1), "Listen to Alder", "Captions", "End the day"),
    (nights(9), "Listen to Bramble", "Look inside"),
    (nights(13), "Listen to Alder", "Look inside"),
    (nights(2), "Listen to Clover", "Look inside", "Cut out the queen cells"),
    ([], "Recordings"),
    ([*nights(8), *LOOKED, "end_day"], "Recordings", "Play day by day"),
    (nights(24),),
    (nights(24), "Recordings", "Bramble, day 10", "Idle workers: 52"),
    ([], "Field guide"),
    ([], "Field guide", "Beggars"),
    ([], "Ear test"),
    ([], "Ear test", "Play a colony", "Hot"),
]

# A class that a view turns on and off tells of something, so a new one is checked too.
SWITCHED = sorted({
    name for path in (HERE.parent / "site/src").rglob("*.stet")
    for name in re.findall(r"\bclass\.([\w-]+)=", path.read_text())
})


# On words, "piping" is only a job's tint, which the disc or the dot beside them shows. The marks of a swarm
# and of starving have shapes of their own, and don't need their red.
TOLD_OTHERWISE = re.compile(r"(entry|tally).piping being piping|(swarmed|starved).danger being danger")


def strengths(tab, theme, batches):
    """For each cue, the greatest contrast between a pixel with it and the same pixel without it."""
    set_theme(tab, theme)
    photograph(tab)
    found = {}
    for batch in batches:
        photograph(tab, tab.run(f"camera.leave_out({json.dumps(batch)})"))
        found.update(zip(batch, tab.run("camera.put_back()"), strict=True))
    return found


def test_whatever_shows_in_the_usual_theme_shows_in_high_contrast(tab):
    checked, lost = [], []
    for scene in SCENES:
        show(tab, *scene)
        set_theme(tab, "usual")
        batches = tab.run(f"camera.find_cues({json.dumps(SWITCHED)}, {json.dumps(checked)})")
        usual = {cue: contrast for cue, contrast in strengths(tab, "usual", batches).items() if contrast > 1.1}
        checked += usual
        batches = [batch for batch in batches if usual.keys() & batch]
        for theme in HIGH_CONTRAST:
            now = strengths(tab, theme, batches)

            # WCAG asks 3 to 1 of a graphic. What was fainter than that may stay about as faint.
            lost += [
                f"{theme}: {cue} has a contrast of {now[cue]:.1f}, from {contrast:.1f}"
                for cue, contrast in usual.items()
                if now[cue] < min(3, 0.9 * contrast) and not TOLD_OTHERWISE.search(cue)
            ]
    assert len(checked) > 250, "few cues were found, so the camera may be broken"
    assert not lost, "\n".join([f"{len(lost)} are lost", *lost])


run_tests(globals(), seconds_each=300, prepare=size_window)
