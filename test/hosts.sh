#!/bin/sh
# Builds the library for C, and runs the C programs against it. It runs in the package's folder.
set -eu

stet build --lib c belt_drive.stet -o dist/c

compile() {
  cc -O2 -Wall -Wextra -Werror -iquote dist/c "hosts/c/$1.c" dist/c/libbelt_drive.a -lm -o "dist/$1"
}

compile test_rules
dist/test_rules

# The .expected files are what the demos printed, so they catch a change and not a wrong model.
compile launch
dist/launch > dist/launch.txt
diff hosts/c/launch.expected dist/launch.txt

compile compare
dist/compare dist > dist/compare.txt
diff hosts/c/compare.expected dist/compare.txt
for trial in launch hill; do
  test "$(wc -l < "dist/$trial.csv")" -eq $((8 * 401 + 1))
  test "$(grep -c "fill='none'" "dist/$trial.svg")" -eq $((8 * 6))
done
