#!/usr/bin/env python3
# Checks compare.c's city cycle against the owner's figures, with one candidate that's too heavy to
# keep up. It runs in the package's folder.
import csv
import subprocess
from math import isclose
from pathlib import Path
from xml.etree import ElementTree

source = Path("hosts/c/compare.c").read_text("utf-8")
for old, new in {'"belt 90% worn"': '"1000 kg"', "setup.belt_wear = 0.9": "parts.vehicle.mass = 1000"}.items():
    assert old in source, old
    source = source.replace(old, new)

out = Path("tmp/city")
subprocess.run(f"stet build --lib c belt_drive.stet -o {out}/c", shell=True, check=True)
(out / "compare.c").write_text(source, "utf-8")
printed = subprocess.check_output(
    f"cc -O2 -iquote {out}/c -iquote hosts/c {out}/compare.c {out}/c/libbelt_drive.a -lm -o {out}/compare"
    f" && {out}/compare {out}",
    shell=True,
    text=True,
)

table = {line[:23].strip(): line[23:].split() for line in printed.splitlines()[-8:]}
for name, km_per_litre in {"stock": 36.1, "11 g rollers": 34.8, "16 g rollers": 37.7}.items():
    assert isclose(float(table[name][0]), km_per_litre, rel_tol=0.01), name

assert isclose(float(table["stock"][4].rstrip("%")), 35.6, abs_tol=1)
for name, row in table.items():
    assert ("*" in row) == (float(row[2]) > 2) == (name == "1000 kg"), name

with open(out / "city.csv", newline="", encoding="utf-8") as file:
    stock = {float(row["seconds"]): row for row in csv.DictReader(file) if row["variant"] == "stock"}

assert [float(stock[seconds]["target_km_per_hour"]) for seconds in (11, 22, 33, 66, 110)] == [0, 14, 15, 42, 0]
assert isclose(float(stock[110]["fuel_grams"]), 13.48, rel_tol=0.005)

texts = set(ElementTree.parse(out / "city.svg").getroot().itertext())
assert "Target speed (km/h)" in texts and "Fuel (g)" in texts
