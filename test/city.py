#!/usr/bin/env python3
# Checks the comparison's city cycle: its economy, its misses and its fuel.
from math import isclose

from comparison import change_variant, compare, sample_rows, variant


def it_has_the_owners_figures_and_marks_a_scooter_that_falls_behind():
    city = compare(variant(7, "1000 kg", "parts.vehicle.mass = 1000"))["city"]

    table = {name: row.split() for name, row in city.rows.items()}
    for name, km_per_litre in {"stock": 36.1, "11 g rollers": 34.8, "16 g rollers": 37.7}.items():
        assert isclose(float(table[name][0]), km_per_litre, rel_tol=0.01), name

    assert isclose(float(table["stock"][4].rstrip("%")), 35.6, abs_tol=1)
    for name, row in table.items():
        assert ("*" in row) == (float(row[2]) > 2) == (name == "1000 kg"), name

    stock = {float(sample["seconds"]): sample for sample in city.samples["stock"]}
    assert [float(stock[seconds]["target_km_per_hour"]) for seconds in (11, 22, 33, 66, 110)] == [0, 14, 15, 42, 0]
    assert isclose(float(stock[110]["fuel_grams"]), 13.48, rel_tol=0.005)

    assert "Target speed (km/h)" in city.texts and "Fuel (g)" in city.texts


def a_scooter_without_fuel_curves_has_no_economy():
    name = "11 g rollers"
    trials = compare(change_variant(1, "parts.engine.fuel_open.size = 0", "parts.engine.fuel_shut.size = 0"))

    assert trials["city"].rows[name].split() == ["no", "fuel", "1.11", "km/h", "35.4%", "1.9%"]
    assert [sample["fuel_grams"] for sample in trials["city"].samples[name]] == ["0.0000"] * 401
    for trial in "launch", "hill":
        assert trials[trial].rows[name] == sample_rows()[trial][name]


it_has_the_owners_figures_and_marks_a_scooter_that_falls_behind()
a_scooter_without_fuel_curves_has_no_economy()
