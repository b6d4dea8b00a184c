#!/bin/sh
# Checks that what a user calls a candidate in compare.c comes through in its charts and samples.
set -eu

out=tmp/names
stet build --lib c belt_drive.stet -o "$out/c"

sed 's/"straight ramp"/"11 g, straight \& stiff"/' hosts/c/compare.c > "$out/compare.c"
cc -O2 -iquote "$out/c" -iquote hosts/c "$out/compare.c" "$out/c/libbelt_drive.a" -lm -o "$out/compare"
"$out/compare" "$out" > /dev/null

grep -q '11 g, straight &amp; stiff</text>' "$out/hill.svg"
grep -q '^"11 g, straight & stiff",0.000,' "$out/hill.csv"
