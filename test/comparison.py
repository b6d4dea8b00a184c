# Runs compare.c with other candidates, and reads back what it printed and wrote. The scripts beside
# this import it, and each gets its own folder under tmp/.
import csv
import json
import shutil
import subprocess
import sys
from pathlib import Path
from xml.etree import ElementTree

trials = ["launch", "hill", "city"]
work = Path("tmp") / Path(sys.argv[0]).stem
folder = work / "charts"

subprocess.run(f"stet build --lib c belt_drive.stet -o {work}/c", shell=True, check=True)


# Returns the C that puts the stock scooter on a line, with the assignments in `changes`.
def candidate(line, name, *changes):
    stock = f"variants[{line}] = (Variant){{{json.dumps(name, ensure_ascii=False)}, stock_parts(), warm_day()}};"
    return stock + "".join(f" variants[{line}].{change};" for change in changes)


# Builds compare.c with `candidates` in place of the sample's on their lines, and `edits` to its text.
def build(*candidates, edits={}):
    source = Path("hosts/c/compare.c").read_text("utf-8")
    end = "return COUNT(names);"
    for old, new in {end: "\n".join([*candidates, end]), **edits}.items():
        assert old in source, old
        source = source.replace(old, new)

    (work / "compare.c").write_text(source, "utf-8")
    subprocess.run(
        f"cc -iquote {work}/c -iquote hosts/c {work}/compare.c {work}/c/libbelt_drive.a -lm -o {work}/compare",
        shell=True,
        check=True,
    )


def run():
    return subprocess.run([work / "compare", folder], capture_output=True, text=True)


# Runs a comparison that has to succeed, in an empty folder.
def compare(*candidates, edits={}):
    build(*candidates, edits=edits)
    shutil.rmtree(folder, ignore_errors=True)
    folder.mkdir()
    ended = run()
    assert (ended.returncode, ended.stderr) == (0, ""), ended
    return {trial: Trial(trial, table) for trial, table in zip(trials, ended.stdout.split("\n\n"), strict=True)}


# A trial's printed `rows` and its `samples`, by the candidate's name, and the `texts` on its chart.
class Trial:
    def __init__(self, trial, table):
        with open(folder / f"{trial}.csv", newline="", encoding="utf-8") as file:
            self.columns, *records = csv.reader(file, strict=True)

        self.samples = {}
        for record in records:
            self.samples.setdefault(record[0], []).append(dict(zip(self.columns, record, strict=True)))

        self.rows = {}
        for name, row in zip(self.samples, table.splitlines()[2:], strict=True):
            assert row.startswith(name + " "), row
            self.rows[name] = row.removeprefix(name).strip()

        self.texts = set(ElementTree.parse(folder / f"{trial}.svg").getroot().itertext())
