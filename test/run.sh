#!/bin/sh
# Tests the output and exit codes of the built program, $PROGRAM. It runs in an empty folder.
set -eu
. "$(dirname "$0")/helpers.sh"

expect_text() {
  grep -qF -- "$2" "$1" || { echo "expected '$2' in $1, but got: $(cat "$1")"; exit 1; }
}

printf 'kind,from,to,department\nexact,/a,/b,Law\nexact,/b,/c,Art\n' > rules.csv
expect_exit 0 "$PROGRAM" build rules.csv -o site.map
expect_text err '2 exact rules (1 shortened)'

printf 'kind,from,to,department\nexact,/c,/a,Law\n' > loop.csv
expect_exit 1 "$PROGRAM" build rules.csv loop.csv -o site.map
expect_text err 'a loop of 3 exact rules'

# The second address has a Latin-1 byte, as an old log might.
expect_exit 0 "$PROGRAM" lookup site.map /a "$(printf '/caf\351')" > out
printf '/a -> /c\n/caf%%E9 has no rule\n' | diff - out

# A map that's piped onward has nothing else mixed into it.
"$PROGRAM" build rules.csv -o /dev/stdout 2> err | cat > piped.map
cmp site.map piped.map

# A device is written to, and so is standard output if it's an empty file.
expect_exit 0 "$PROGRAM" build rules.csv -o /dev/null
expect_exit 0 "$PROGRAM" build rules.csv -o /dev/stdout > out
cmp site.map out

# A sheet isn't replaced by way of a link or an open descriptor.
cp loop.csv kept.csv
ln -s kept.csv link.map
expect_exit 2 "$PROGRAM" build rules.csv -o link.map
expect_text err "link.map isn't a map"
expect_exit 2 "$PROGRAM" build rules.csv -o /dev/fd/3 3>> kept.csv
cmp loop.csv kept.csv

# Nor is one that turns up while the build is waiting for its rules.
mkfifo slow.csv
{ cp loop.csv late.map; cat rules.csv; } > slow.csv &
expect_exit 2 "$PROGRAM" build slow.csv -o late.map
wait
expect_text err "late.map isn't a map"
cmp loop.csv late.map

# A build that has saved its map doesn't then fail, even if it can't say so.
if [ -e /dev/full ]; then
  "$PROGRAM" build rules.csv -o quiet.map > /dev/full 2>&1
  cmp site.map quiet.map
fi

expect_exit 0 "$PROGRAM" --help > out
expect_text out usage
