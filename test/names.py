#!/usr/bin/env python3
# Checks that whatever a user calls a candidate or a trial in compare.c reads back from its charts
# and samples. It runs in the package's folder.
import csv
import json
import subprocess
from pathlib import Path
from xml.etree import ElementTree

everything = "".join(map(chr, range(32, 127))) + " &amp; ]]> 80 °C"
names = {"straight ramp": "11 g, straight & stiff", "16 g rollers": everything}
titles = {"Hill start at full throttle, up 20% with a passenger": everything}

source = Path("hosts/c/compare.c").read_text("utf-8")
for old, new in {**names, **titles}.items():
    assert f'"{old}"' in source, old
    source = source.replace(f'"{old}"', json.dumps(new, ensure_ascii=False))

out = Path("tmp/names")
subprocess.run(f"stet build --lib c belt_drive.stet -o {out}/c", shell=True, check=True)
(out / "compare.c").write_text(source, "utf-8")
subprocess.run(
    f"cc -O2 -iquote {out}/c -iquote hosts/c {out}/compare.c {out}/c/libbelt_drive.a -lm -o {out}/compare"
    f" && {out}/compare {out} > /dev/null",
    shell=True,
    check=True,
)

texts = set(ElementTree.parse(out / "hill.svg").getroot().itertext())
assert everything in texts and "Clutch temperature (°C)" in texts
assert all(f"— {name}" in texts for name in names.values())

with open(out / "hill.csv", newline="", encoding="utf-8") as file:
    heading, *rows = csv.reader(file, strict=True)

assert all(len(row) == len(heading) for row in rows)
assert all(sum(row[0] == name for row in rows) == 401 for name in names.values())
