#!/usr/bin/env python3
# Checks that the comparison's tables, samples and charts show a belt that slips.
import random
import re
from math import isclose

from comparison import change_trial, compare, compare_with_spy, variant


# Returns how long a row says that the belt slipped for, or 0 if it isn't marked.
def seconds_slipped(row):
    if "slipped" not in row:
        return 0

    seconds = float(re.search(r"  belt slipped for (\d+\.\d{3,}) s$", row)[1])
    assert seconds > 0, row
    return seconds


def slips(trial, name):
    return [float(sample["belt_slip_rpm"]) for sample in trial.samples[name]]


def a_slippery_belt_is_marked():
    launch, hill, city = compare(
        variant(1, "0.20", "parts.belt.friction = 0.20"),
        variant(2, "0.15", "parts.belt.friction = 0.15"),
    ).values()

    for trial, name, seconds in [
        (launch, "0.20", 1.173),
        (hill, "0.20", 4.899),
        (city, "0.20", 0),
        (launch, "0.15", 3.398),
        (hill, "0.15", 19.610),
    ]:
        assert isclose(seconds_slipped(trial.rows[name]), seconds, rel_tol=0.01), trial.rows[name]

    assert city.rows["0.20"].startswith("39.1 km/l") and city.rows["0.20"].endswith("%")
    assert hill.rows["0.15"].split()[:2] == ["never", "never"]
    assert 530 < max(slips(hill, "0.20")) <= 536 and set(slips(hill, "stock")) == {0}
    for trial in launch, hill, city:
        assert trial.columns[-1] == "belt_slip_rpm" and "Belt slip (rpm)" in trial.texts


def belts_with_the_same_loss_tie():
    trials = compare(
        variant(1, "less loss", "parts.belt.friction = 0.25"),
        variant(2, "same loss", "parts.belt.friction = 0.25", "parts.belt.drag = 0.054"),
    )

    assert trials["city"].rows["less loss"].startswith("38.5 km/l")
    for trial in trials.values():
        assert not any(seconds_slipped(row) for row in trial.rows.values())
        assert trial.rows["same loss"] == trial.rows["stock"]


# Checks every row, sample and line against the library's ticks, and returns the kinds of ride seen.
def check_against_ticks(trials):
    seen = set()
    for title, trial in trials.items():
        for name, ticks in trial.ticks.items():
            row, tick_seconds = trial.rows[name], ticks[0].seconds
            slipping = [tick.belt_slip_rpm for tick in ticks if tick.belt_slip_rpm != 0]
            assert (seconds_slipped(row) > 0) == bool(slipping), (title, name, row)
            assert abs(seconds_slipped(row) - len(slipping) * tick_seconds) < 0.00051, (title, name, row)

            by_tick = [0] + [tick.belt_slip_rpm for tick in ticks]
            for sample, slip in zip(trial.samples[name], slips(trial, name)):
                assert isclose(slip, by_tick[round(float(sample["seconds"]) / tick_seconds)], rel_tol=1e-5), sample

            kinds = {
                "grips": not slipping,
                "slips behind": any(slip > 0 for slip in slipping),
                "slips ahead": any(slip < 0 for slip in slipping),
                "slips only between samples": slipping and not any(slips(trial, name)),
                "slips and misses": slipping and "* missed" in row,
            }
            seen |= {kind for kind, is_seen in kinds.items() if is_seen}

        trial.check_panel("Belt slip (rpm)", [slips(trial, name) for name in trial.rows])

    return seen


def random_belts_are_marked_exactly_when_they_slip():
    draw = random.Random(1)
    seen = set()
    for _ in range(8):
        variants = [
            variant(
                line,
                f"belt {line}",
                f"parts.belt.friction = {0.02 * 25 ** draw.random()}",
                f"parts.driven.spring_preload = {draw.uniform(100, 700)}",
                f"parts.driven.cam_degrees = {draw.uniform(20, 70)}",
                f"parts.vehicle.mass = {draw.uniform(120, 300)}",
                f"setup.tick_seconds = {draw.choice([0.002, 0.005, 0.01])}",
            )
            for line in range(8)
        ]
        seen |= check_against_ticks(compare_with_spy(*variants))

    assert seen == {"grips", "slips behind", "slips ahead", "slips only between samples", "slips and misses"}, seen


def a_slip_of_under_a_millisecond_is_marked():
    bald = variant(1, "bald", "parts.belt.friction = 1e-9", "setup.tick_seconds = 0.0001")
    launch = compare(bald, change_trial("launch", "seconds = 0.0003"))["launch"]
    assert seconds_slipped(launch.rows["bald"]) == 0.0003, launch.rows["bald"]


a_slippery_belt_is_marked()
belts_with_the_same_loss_tie()
random_belts_are_marked_exactly_when_they_slip()
a_slip_of_under_a_millisecond_is_marked()
