#!/bin/sh
# Runs the rider's steady speeds on all the sample variants. It runs in the package's folder.
set -eu

out=tmp/rider
stet build --lib c belt_drive.stet -o "$out/c"
cc -O2 -Wall -Wextra -Werror -iquote "$out/c" hosts/c/test_rider.c "$out/c/libbelt_drive.a" -lm -o "$out/test_rider"
"$out/test_rider"
