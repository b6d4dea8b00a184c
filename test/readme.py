#!/usr/bin/env python3
# Follows README.md's steps for comparing parts, in a copy of hosts/c. The proofs are cached, so the
# release is quick after `stet prove`.
import re
import shutil
from pathlib import Path

from callers import output_of, work

readme = Path("README.md").read_text("utf-8")
hosts = work / "hosts"


def fenced(language):
    return re.search(f"^```{language}\n(.*?)^```$", readme, re.M | re.S)[1]


def run_commands():
    return output_of("sh", "-ec", fenced("sh").replace("dist", str(work)).replace("hosts/c", str(hosts)))


def the_commands_make_a_proved_release_and_compare_the_samples():
    printed = run_commands()
    assert printed.endswith(Path("hosts/c/compare.expected").read_text("utf-8")), printed

    header = (work / "c/belt_drive.h").read_text("utf-8")
    assert "\n// Claims proved" in header and "not proved" not in header


def the_example_prints_what_is_shown():
    variants = hosts / "variants.h"
    samples = re.search(r"^static int list_variants.*?^}\n", variants.read_text("utf-8"), re.M | re.S)
    variants.write_text(samples.string.replace(samples[0], fenced("c")), "utf-8")
    printed = run_commands()
    assert printed.endswith(fenced("text")), printed


shutil.copytree("hosts/c", hosts, dirs_exist_ok=True)
the_commands_make_a_proved_release_and_compare_the_samples()
the_example_prints_what_is_shown()
