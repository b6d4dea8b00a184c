#!/bin/sh
# Builds the library for C, and runs the C programs against it. It runs in the package's folder.
set -eu

# This build skips the proofs, so it stays out of dist/, where a user's release is.
out=tmp/hosts

stet build --lib c belt_drive.stet -o "$out/c"

compile() {
  cc -O2 -Wall -Wextra -Werror -iquote "$out/c" "hosts/c/$1.c" "$out/c/libbelt_drive.a" -lm -o "$out/$1"
}

compile test_rules
"$out/test_rules"

# The .expected files are what the demos printed, so they catch a change and not a wrong model.
compile launch
"$out/launch" > "$out/launch.txt"
diff hosts/c/launch.expected "$out/launch.txt"

compile compare
"$out/compare" "$out" > "$out/compare.txt"
diff hosts/c/compare.expected "$out/compare.txt"
for trial in launch hill; do
  test "$(wc -l < "$out/$trial.csv")" -eq $((8 * 401 + 1))
  test "$(grep -c "fill='none'" "$out/$trial.svg")" -eq $((8 * 7))
done

test "$(wc -l < "$out/city.csv")" -eq $((8 * 401 + 1))
test "$(grep -c "fill='none'" "$out/city.svg")" -eq $((8 * 11))
