#!/usr/bin/env python3
# Runs the sample programs. The .expected files are what they printed before, so they catch a
# change and not a wrong model.
from pathlib import Path

from callers import build_caller, output_of
from comparison import compare, keep_variants, panel_titles, read_comparison, read_panel, sample_rows


def the_small_callers_print_what_they_did():
    for name in "launch", "passenger":
        printed = output_of(build_caller(f"hosts/c/{name}.c"))
        assert printed == Path(f"hosts/c/{name}.expected").read_text("utf-8"), printed


def the_comparison_prints_what_it_did_and_draws_every_variant():
    printed, trials = read_comparison(build_caller("hosts/c/compare.c"))
    assert printed == Path("hosts/c/compare.expected").read_text("utf-8"), printed
    for name, trial in trials.items():
        assert [len(samples) for samples in trial.samples.values()] == [401] * 8
        assert list(trial.panels) == panel_titles[name]
        assert all(len(read_panel(panel)[0]) == 8 for panel in trial.panels.values())


def stock_can_be_compared_alone():
    for name, trial in compare(keep_variants(1)).items():
        assert trial.rows == {"stock": sample_rows()[name]["stock"]}
        assert len(trial.samples["stock"]) == 401
        assert list(trial.panels) == panel_titles[name]
        assert all(len(read_panel(panel)[0]) == 1 for panel in trial.panels.values())
        trial.check_panel("Lead over stock (m)", [[0] * 401])


the_small_callers_print_what_they_did()
the_comparison_prints_what_it_did_and_draws_every_variant()
stock_can_be_compared_alone()
