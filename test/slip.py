#!/usr/bin/env python3
# Checks that compare.c's tables, samples and charts show a belt that slips. It runs in the package's
# folder.
import re
from math import isclose

from comparison import candidate, compare


# Returns how long a row says that the belt slipped for, or 0 if it isn't marked.
def seconds_slipped(row):
    if "slipped" not in row:
        return 0

    seconds = float(re.search(r"  belt slipped for (\d+\.\d{3,}) s$", row)[1])
    assert seconds > 0, row
    return seconds


def slips(trial, name):
    return [float(sample["belt_slip_rpm"]) for sample in trial.samples[name]]


def a_slippery_belt_is_marked():
    launch, hill, city = compare(
        candidate(1, "0.20", "parts.belt.friction = 0.20"),
        candidate(2, "0.15", "parts.belt.friction = 0.15"),
    ).values()

    for trial, name, seconds in [
        (launch, "0.20", 1.173),
        (hill, "0.20", 4.899),
        (city, "0.20", 0),
        (launch, "0.15", 3.398),
        (hill, "0.15", 19.610),
    ]:
        assert isclose(seconds_slipped(trial.rows[name]), seconds, rel_tol=0.01), trial.rows[name]

    assert city.rows["0.20"].startswith("39.1 km/l") and city.rows["0.20"].endswith("%")
    assert hill.rows["0.15"].split()[2] == "never"
    assert 530 < max(slips(hill, "0.20")) <= 536 and set(slips(hill, "stock")) == {0}
    for trial in launch, hill, city:
        assert trial.columns[-1] == "belt_slip_rpm" and "Belt slip (rpm)" in trial.texts


def belts_with_the_same_loss_tie():
    trials = compare(
        candidate(1, "less loss", "parts.belt.friction = 0.25"),
        candidate(2, "same loss", "parts.belt.friction = 0.25", "parts.belt.drag = 0.054"),
    )

    assert trials["city"].rows["less loss"].startswith("38.5 km/l")
    for trial in trials.values():
        assert not any(seconds_slipped(row) for row in trial.rows.values())
        assert trial.rows["same loss"] == trial.rows["stock"]


a_slippery_belt_is_marked()
belts_with_the_same_loss_tie()
