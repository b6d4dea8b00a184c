#!/usr/bin/env python3
# Checks compare.c's city cycle against the owner's figures, with one candidate that's too heavy to
# keep up. It runs in the package's folder.
from math import isclose

from comparison import candidate, compare

city = compare(candidate(7, "1000 kg", "parts.vehicle.mass = 1000"))["city"]

table = {name: row.split() for name, row in city.rows.items()}
for name, km_per_litre in {"stock": 36.1, "11 g rollers": 34.8, "16 g rollers": 37.7}.items():
    assert isclose(float(table[name][0]), km_per_litre, rel_tol=0.01), name

assert isclose(float(table["stock"][4].rstrip("%")), 35.6, abs_tol=1)
for name, row in table.items():
    assert ("*" in row) == (float(row[2]) > 2) == (name == "1000 kg"), name

stock = {float(sample["seconds"]): sample for sample in city.samples["stock"]}
assert [float(stock[seconds]["target_km_per_hour"]) for seconds in (11, 22, 33, 66, 110)] == [0, 14, 15, 42, 0]
assert isclose(float(stock[110]["fuel_grams"]), 13.48, rel_tol=0.005)

assert "Target speed (km/h)" in city.texts and "Fuel (g)" in city.texts
