#!/usr/bin/env python3
# Checks the ranges of the parts, and the rules on every tick of many rides.
from callers import build_caller, output_of

for source in "test/c/parts.c", "test/c/rides.c":
    print(output_of(build_caller(source)))
