#!/usr/bin/env python3
# Checks that a comparison that's refused says why, and leaves its folder as it was. It runs in the
# package's folder.
from comparison import build, candidate, compare, folder, run


def files():
    return {path.name: (path.read_bytes(), path.stat().st_mtime_ns) for path in folder.iterdir()}


# Runs the comparison that was last built, and expects this error.
def check_refused(error):
    before = files()
    ended = run()
    assert ended.returncode == 1 and ended.stderr.startswith(error), (error, ended)
    assert files() == before, f"the folder changed, with {ended.stderr}"


def a_bad_part_leaves_the_earlier_run():
    compare()
    assert len(files()) == 6

    build(candidate(2, "third", "parts.variator.roller_mass = -1"))
    check_refused("third: variator.roller_mass ")

    # This is refused only on the hill, with its passenger.
    build(candidate(2, "third", "parts.vehicle.mass = 1e12"))
    check_refused("third: vehicle.mass ")


a_bad_part_leaves_the_earlier_run()
