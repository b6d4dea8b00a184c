#!/usr/bin/env python3
# Checks that a comparison that's refused says why, and leaves its folder as it was. It runs in the
# package's folder.
import random

from comparison import build, candidate, compare, folder, run


def files():
    return {path.name: (path.read_bytes(), path.stat().st_mtime_ns) for path in folder.iterdir()}


# Runs the comparison that was last built, and expects this error.
def check_refused(error):
    before = files()
    ended = run()
    assert ended.returncode == 1 and ended.stderr.startswith(error), (error, ended)
    assert files() == before, f"the folder changed, with {ended.stderr}"


def a_bad_part_leaves_the_earlier_run():
    compare()
    assert len(files()) == 6

    build(candidate(2, "third", "parts.variator.roller_mass = -1"))
    check_refused("third: variator.roller_mass ")

    # This is refused only on the hill, with its passenger.
    build(candidate(2, "third", "parts.vehicle.mass = 1e12"))
    check_refused("third: vehicle.mass ")


# Each is a change to a candidate, any edits to the trials, and the error that follows its name.
refusals = [
    ("parts.belt.friction = NAN", {}, "belt.friction "),
    ("parts.clutch.lining.size = 0", {}, "clutch.lining "),
    ("setup.belt_wear = 1.5", {}, "setup.belt_wear "),
    ("setup.tick_seconds = 0", {}, "setup.tick_seconds "),
    ("parts.vehicle.mass = -10", {}, "vehicle.mass "),
    ("parts.vehicle.mass = 1e12 - 69", {}, "vehicle.mass "),
    ("parts.vehicle.mass = 1e12 - 70", {'flat", 0, 0, 110,': 'flat", 140, 0, 110,'}, "vehicle.mass "),
    # No brake is allowed to be strong enough to hold this on the hill.
    ("parts.vehicle.mass = 9e11", {}, "a control is out of range"),
]


def no_refusal_creates_or_changes_a_file():
    draw = random.Random(1)
    compare()
    for is_empty in False, True:
        if is_empty:
            for path in list(folder.iterdir()):
                path.unlink()

        for change, edits, error in refusals:
            build(candidate(draw.randrange(8), "bad", change), edits=edits)
            check_refused(f"bad: {error}")

        # This stops the last trial, near the end of a ride.
        build(edits={"{101, 14}": "{101, -14}"})
        check_refused("stock: a control is out of range")


def a_bad_part_is_named_before_any_ride():
    build(candidate(1, "unheld", "parts.vehicle.mass = 9e11"), candidate(7, "bad", "parts.vehicle.mass = 1e12"))
    check_refused("bad: vehicle.mass ")
    assert run().stdout == ""


a_bad_part_leaves_the_earlier_run()
no_refusal_creates_or_changes_a_file()
a_bad_part_is_named_before_any_ride()
