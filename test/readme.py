#!/usr/bin/env python3
# Runs the commands under "Try it" in README.md, and its program in which a passenger gets on. The
# proofs are cached, so the release is quick after `stet prove`.
import re
from pathlib import Path

from callers import build_caller, output_of, work

readme = Path("README.md").read_text("utf-8")


def fenced(language):
    return re.search(f"^```{language}\n(.*?)^```$", readme, re.M | re.S)[1]


def the_commands_make_a_proved_release_and_compare_the_samples():
    work.mkdir(parents=True, exist_ok=True)
    commands = re.search("^## Try it\n(.*?)\n\n", readme, re.M | re.S)[1]
    printed = output_of("sh", "-ec", commands.replace("dist", str(work)))
    assert printed.endswith(Path("hosts/c/compare.expected").read_text("utf-8")), printed

    header = (work / "c/belt_drive.h").read_text("utf-8")
    assert "\n// Claims proved" in header and "not proved" not in header


def the_passenger_program_prints_what_is_shown():
    source = work / "passenger.c"
    source.write_text(fenced("c"), "utf-8")
    printed = output_of(build_caller(source, library=work / "c"))
    assert printed == fenced("text"), printed


the_commands_make_a_proved_release_and_compare_the_samples()
the_passenger_program_prints_what_is_shown()
