"""What the scripts share: opening the built page on a save, using its controls, and running tests."""
import json
import os
import pathlib
import signal

import chromium

HERE = pathlib.Path(__file__).parent

# This is the page tests' usual season, which site/src/rules/fixtures.tests describes.
SEED = 5


def nights(count):
    return ["end_day"] * count


def open_after(tab, moves, instrument, rules="third"):
    """Opens the page after those moves. `instrument` names a file here to run before the page does."""
    scripts = ";".join((HERE / name).read_text() for name in ["controls.js", instrument])
    diary = json.dumps({"seed": SEED, "rules": rules, "moves": moves})
    tab.load(f"{scripts}\nlocalStorage.clear(); localStorage.diary = {json.dumps(diary)}")


def use(tab, label, *value):
    """Clicks the control that has this label, or sets it to a value."""
    tab.run(f"use(...{json.dumps([label, *value])})")


def give_up(*_):
    raise TimeoutError("the page hasn't answered, or a control is missing")


def run_tests(names, seconds_each, prepare=lambda tab: None):
    """Calls each function among `names` that's called test_something, with a tab that they all share."""
    signal.signal(signal.SIGALRM, give_up)
    signal.alarm(120)
    with chromium.open_site(os.environ["SITE"]) as tab:
        prepare(tab)
        for name, test in list(names.items()):
            if name.startswith("test_"):
                print(name, flush=True)
                signal.alarm(seconds_each)
                test(tab)
