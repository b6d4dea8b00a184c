#!/usr/bin/env python3
# Checks that whatever a user calls a variant or a trial reads back from the comparison's charts and
# samples.
from comparison import c_string, change_trial, change_variant, compare

everything = "".join(map(chr, range(32, 127))) + " &amp; ]]> 80 °C"
names = {2: everything, 3: "11 g, straight & stiff"}

renames = [change_variant(line, f"name = {c_string(name)}") for line, name in names.items()]
hill = compare(*renames, change_trial("hill", f"title = {c_string(everything)}"))["hill"]

assert everything in hill.texts and "Clutch temperature (°C)" in hill.texts
assert all(f"— {name}" in hill.texts for name in names.values())
assert all(len(hill.samples[name]) == 401 for name in names.values())
