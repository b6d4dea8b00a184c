#!/usr/bin/env python3
# Runs the commands under "Try it" in README.md. The proofs are cached, so the release is quick after
# `stet prove`.
import re
from pathlib import Path

from callers import output_of, work

readme = Path("README.md").read_text("utf-8")


def the_commands_make_a_proved_release_and_compare_the_samples():
    work.mkdir(parents=True, exist_ok=True)
    commands = re.search("^## Try it\n(.*?)\n\n", readme, re.M | re.S)[1]
    printed = output_of("sh", "-ec", commands.replace("dist", str(work)))
    assert printed.endswith(Path("hosts/c/compare.expected").read_text("utf-8")), printed

    header = (work / "c/belt_drive.h").read_text("utf-8")
    assert "\n// Claims proved" in header and "not proved" not in header


the_commands_make_a_proved_release_and_compare_the_samples()
