# Runs the comparison with other variants or trials, and reads back what it printed and wrote.
# The scripts beside this import it.
import csv
import json
import shutil
import struct
import subprocess
from collections import namedtuple
from pathlib import Path
from xml.etree import ElementTree

from callers import build_caller, work

folder = work / "charts"

flat_out_titles = [
    "Speed (km/h)",
    "Lead over stock (m)",
    "Engine (rpm)",
    "Ratio",
    "Clutch slip (rpm)",
    "Clutch temperature (°C)",
    "Belt slip (rpm)",
]
cycle_titles = [*flat_out_titles, "Target speed (km/h)", "Speed over target (km/h)", "Fuel (g)", "Fuel over stock (g)"]

# The trials in their order, with the panels that each one's chart should have.
panel_titles = {"launch": flat_out_titles, "hill": flat_out_titles, "city": cycle_titles}


def c_string(text):
    return json.dumps(text, ensure_ascii=False)


# A change to the sample comparison is some C, which test/c/changed_compare.c runs before it starts.
# This one puts the stock scooter on a line, and then makes the assignments to it.
def variant(line, name, *assignments):
    stock = f"variants[{line}] = (Variant){{{c_string(name)}, stock_parts(), warm_day()}};"
    return stock + change_variant(line, *assignments)


def change_variant(line, *assignments):
    return "".join(f" variants[{line}].{assignment};" for assignment in assignments)


def change_trial(name, assignment):
    return f"trials[{list(panel_titles).index(name)}].{assignment};"


def keep_variants(count):
    return f"count = {count};"


def build(*changes, flags=()):
    work.mkdir(parents=True, exist_ok=True)
    (work / "changes.inc").write_text("".join(f"{change}\n" for change in changes), "utf-8")
    return build_caller("test/c/changed_compare.c", "-iquote", work, *flags)


# The limit on a file's size stops a chart that never ends before it fills the disk.
def run(program):
    return subprocess.run(f"ulimit -f 200000 && exec {program} {folder}", shell=True, capture_output=True, text=True)


# Runs a comparison that has to succeed, in an empty folder. Returns what it printed, and its trials.
def read_comparison(program):
    shutil.rmtree(folder, ignore_errors=True)
    folder.mkdir()
    ended = run(program)
    assert (ended.returncode, ended.stderr) == (0, ""), ended
    tables = zip(panel_titles, ended.stdout.split("\n\n"), strict=True)
    return ended.stdout, {trial: Trial(trial, table) for trial, table in tables}


def compare(*changes, flags=()):
    return read_comparison(build(*changes, flags=flags))[1]


# Returns the rows that the sample comparison prints, by the trial and then the variant's name.
def sample_rows():
    tables = Path("hosts/c/compare.expected").read_text("utf-8").split("\n\n")
    return {
        trial: {row[:23].strip(): row[23:].strip() for row in table.splitlines()[2:]}
        for trial, table in zip(panel_titles, tables, strict=True)
    }


Tick = namedtuple("Tick", "ticks_before is_refused seconds distance belt_slip_rpm")


# Also gives each trial the `ticks` that each variant asked for, as test/c/spy.h logged them.
def compare_with_spy(*changes):
    log = work / "ticks"
    compared = compare(*changes, flags=[f'-DSPY_LOG="{log}"'])

    rides = []
    for tick in map(Tick._make, struct.iter_unpack("5d", log.read_bytes())):
        if tick.ticks_before == 0:
            rides.append([])
        rides[-1].append(tick)

    for trial in compared.values():
        trial.ticks = {name: rides.pop(0) for name in trial.rows}

    assert not rides
    return compared


# Returns a panel's lines in the key's order, as lists of (seconds, value), and what a pixel is worth.
# It reads them off the axes' labels, as a person would.
def read_panel(panel):
    labels = panel.findall("{*}text")
    heights = [(float(label.get("y")) - 4, float(label.text)) for label in labels if label.get("text-anchor") == "end"]
    (bottom, low), (top, high) = heights[0], heights[-1]
    per_pixel = (high - low) / (bottom - top)
    seconds_per_pixel = float(labels[-1].text.removesuffix(" s")) / float(labels[-1].get("x"))

    def read_point(point):
        x, y = map(float, point.split(","))
        return x * seconds_per_pixel, low + (bottom - y) * per_pixel

    lines = reversed(panel.findall("{*}polyline[@fill='none']"))
    return [[read_point(point) for point in line.get("points").split()] for line in lines], per_pixel


# A trial's printed `rows` and its `samples`, by the variant's name, and its chart's `texts` and
# `panels`, by their titles.
class Trial:
    def __init__(self, trial, table):
        with open(folder / f"{trial}.csv", newline="", encoding="utf-8") as file:
            self.columns, *records = csv.reader(file, strict=True)

        self.samples = {}
        for record in records:
            self.samples.setdefault(record[0], []).append(dict(zip(self.columns, record, strict=True)))

        self.rows = {}
        for name, row in zip(self.samples, table.splitlines()[2:], strict=True):
            assert row.startswith(name + " "), row
            self.rows[name] = row.removeprefix(name).strip()

        chart = ElementTree.parse(folder / f"{trial}.svg").getroot()
        self.texts = set(chart.itertext())
        self.panels = {panel[0].text: panel for panel in chart.findall("{*}g")}
        assert len(self.panels) == len(chart.findall("{*}g")), "two panels have the same title"

    # Checks that a panel draws just these values, which are a list for each variant.
    def check_panel(self, title, values, rounding=0):
        lines, per_pixel = read_panel(self.panels[title])
        for (name, samples), line, wanted in zip(self.samples.items(), lines, values, strict=True):
            assert len(line) == len(wanted), (title, name, len(line), len(wanted))
            for (seconds, drawn), value, sample in zip(line, wanted, samples):
                assert abs(seconds - float(sample["seconds"])) < 0.05, (title, name, seconds)
                assert abs(drawn - value) <= 0.1 * per_pixel + rounding, (title, name, seconds, drawn, value)
