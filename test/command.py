#!/usr/bin/env python3
# Checks what the comparison does when it isn't given a folder that it can write to.
import subprocess
from pathlib import Path

from callers import build_caller, work


def run(program, *arguments):
    ended = subprocess.run([program.resolve(), *arguments], cwd=work, capture_output=True, encoding="utf-8")
    return ended.returncode, ended.stdout, ended.stderr


def it_takes_exactly_one_folder(program):
    for arguments in [], [".", "."]:
        assert run(program, *arguments) == (2, "", "usage: compare FOLDER\n"), arguments


def a_missing_folder_is_reported_after_the_tables(program):
    tables = Path("hosts/c/compare.expected").read_text("utf-8")
    assert run(program, "nowhere") == (1, tables, "can't create nowhere/launch.csv\n")
    assert not (work / "nowhere").exists()


program = build_caller("hosts/c/compare.c")
it_takes_exactly_one_folder(program)
a_missing_folder_is_reported_after_the_tables(program)
