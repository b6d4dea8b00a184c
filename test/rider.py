#!/usr/bin/env python3
# Checks that the rider holds steady speeds on all the sample variants.
from callers import build_caller, output_of

print(output_of(build_caller("test/c/rider.c")))
