#!/usr/bin/env python3
# Checks that whatever a user calls a variant or a trial in compare.c reads back from its charts
# and samples. It runs in the package's folder.
import json

from comparison import compare

everything = "".join(map(chr, range(32, 127))) + " &amp; ]]> 80 °C"
names = {"straight ramp": "11 g, straight & stiff", "16 g rollers": everything}
titles = {"Hill start at full throttle, up 20% with a passenger": everything}

edits = {f'"{old}"': json.dumps(new, ensure_ascii=False) for old, new in {**names, **titles}.items()}
hill = compare(edits=edits)["hill"]

assert everything in hill.texts and "Clutch temperature (°C)" in hill.texts
assert all(f"— {name}" in hill.texts for name in names.values())
assert all(len(hill.samples[name]) == 401 for name in names.values())
