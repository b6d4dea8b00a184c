#!/usr/bin/env python3
# Checks that compare.c carries on past a belt that wears out, and shows just what was ridden. It runs
# in the package's folder.
from pathlib import Path

from comparison import candidate, compare, folder, read_panel


def lengths(trial, title):
    return [len(line) for line in read_panel(trial.panels[title])[0]]


def a_belt_is_worn_out_from_the_start():
    expected = Path("hosts/c/compare.expected").read_text("utf-8").split("\n\n")
    trials = compare(candidate(2, "third", "setup.belt_wear = 1"))
    assert len(list(folder.iterdir())) == 6
    for trial, table in zip(trials.values(), expected, strict=True):
        assert trial.rows.pop("third") == "belt wore out at 0.00 s"
        assert [len(samples) for samples in trial.samples.values()] == [401, 401, 1, 401, 401, 401, 401, 401]

        today = {row[:23].strip(): row[23:].strip() for row in table.splitlines()[2:]}
        del today["16 g rollers"]
        assert trial.rows == today


def the_first_candidate_wears_out():
    launch, hill, city = compare(candidate(0, "stock", "setup.belt_wear = 0.999996")).values()
    assert launch.rows["stock"] == "belt wore out at 16.56 s" and len(launch.samples["stock"]) == 332
    assert hill.rows["stock"].split()[2] == "10.24" and len(hill.samples["stock"]) == 401
    assert city.rows["stock"] == "belt wore out at 61.66 s" and len(city.samples["stock"]) == 225

    assert lengths(launch, "Lead over stock (m)") == [332] * 8
    assert lengths(launch, "Speed (km/h)") == [332] + [401] * 7
    assert lengths(city, "Fuel over stock (g)") == [225] * 8


a_belt_is_worn_out_from_the_start()
the_first_candidate_wears_out()
