#!/bin/sh
# Runs the commands under "Try it" in README.md, and checks that the header that they make agrees
# with the README about what's proved. The proofs are cached, so it's quick after `stet prove`.
# Then it runs the README's program in which a passenger gets on.
set -eu

out=tmp/readme
mkdir -p "$out"
sed -n '/^## Try it/,/^$/s/^    //p' README.md | sed "s|dist|$out|g" > "$out/commands.sh"
sh -e "$out/commands.sh" > "$out/printed.txt"

grep -q '^// Claims proved' "$out/c/belt_drive.h"
if grep 'not proved' "$out/c/belt_drive.h"; then exit 1; fi

# The release gives the same answers as the build that test/hosts.sh checks.
tail -n "$(wc -l < hosts/c/compare.expected)" "$out/printed.txt" | diff hosts/c/compare.expected -

fenced() { sed -n '/^```'"$1"'$/,/^```$/{/^```/!p;}' README.md; }

fenced c > "$out/passenger.c"
cc -O2 -Wall -Wextra -Werror -iquote "$out/c" -iquote hosts/c "$out/passenger.c" "$out/c/libbelt_drive.a" -lm -o "$out/passenger"
"$out/passenger" > "$out/passenger.txt"
fenced text | diff - "$out/passenger.txt"
