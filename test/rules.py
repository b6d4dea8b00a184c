#!/usr/bin/env python3
# Checks the rules on every tick of many rides.
from callers import build_caller, output_of

print(output_of(build_caller("hosts/c/test_rules.c")))
