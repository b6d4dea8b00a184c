#!/usr/bin/env python3
# Checks that a comparison that's refused says why, and leaves its folder as it was.
import random

from comparison import build, change_trial, compare, folder, run, variant


def files():
    return {path.name: (path.read_bytes(), path.stat().st_mtime_ns) for path in folder.iterdir()}


# Runs a comparison, expects this error, and returns what it printed.
def check_refused(program, error):
    before = files()
    ended = run(program)
    assert ended.returncode == 1 and ended.stderr.startswith(error), (error, ended)
    assert files() == before, f"the folder changed, with {ended.stderr}"
    return ended.stdout


def a_bad_part_leaves_the_earlier_run():
    compare()
    assert len(files()) == 6

    check_refused(build(variant(2, "third", "parts.variator.roller_mass = -1")), "third: variator.roller_mass ")

    # This is refused only on the hill, with its passenger.
    check_refused(build(variant(2, "third", "parts.vehicle.mass = 1e12")), "third: vehicle.mass ")


# Each is an assignment to a variant, any changes to the trials, and the error that follows its name.
refusals = [
    ("parts.belt.friction = NAN", [], "belt.friction "),
    ("parts.clutch.lining.size = 0", [], "clutch.lining "),
    ("setup.belt_wear = 1.5", [], "setup.belt_wear "),
    ("setup.tick_seconds = 0", [], "setup.tick_seconds "),
    ("parts.vehicle.mass = -10", [], "vehicle.mass "),
    ("parts.vehicle.mass = 1e12 - 69", [], "vehicle.mass "),
    ("parts.vehicle.mass = 1e12 - 70", [change_trial("city", "extra_mass = 140")], "vehicle.mass "),
    # No brake is allowed to be strong enough to hold this on the hill.
    ("parts.vehicle.mass = 9e11", [], "a control is out of range"),
]


def no_refusal_creates_or_changes_a_file():
    draw = random.Random(1)
    compare()
    for is_empty in False, True:
        if is_empty:
            for path in list(folder.iterdir()):
                path.unlink()

        for assignment, trial_changes, error in refusals:
            check_refused(build(variant(draw.randrange(8), "bad", assignment), *trial_changes), f"bad: {error}")

        # This stops the last trial, near the end of a ride: the cycle's point at 101 s is below 0.
        check_refused(build(change_trial("city", "cycle.data[18].y = -14")), "stock: a control is out of range")


def a_bad_part_is_named_before_any_ride():
    unheld = variant(1, "unheld", "parts.vehicle.mass = 9e11")
    bad = variant(7, "bad", "parts.vehicle.mass = 1e12")
    assert check_refused(build(unheld, bad), "bad: vehicle.mass ") == ""


a_bad_part_leaves_the_earlier_run()
no_refusal_creates_or_changes_a_file()
a_bad_part_is_named_before_any_ride()
