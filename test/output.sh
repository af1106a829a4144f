#!/bin/sh
# Tests what the built program, $PROGRAM, does when its standard output can't be written.
set -eu
. "$(dirname "$0")/helpers.sh"

# Runs a command with standard output as it is, and checks that its loss is reported.
expect_loss() {
  expect_exit 101 "$PROGRAM" "$@"
  if [ "$(grep -c 'standard output' err)" != 1 ]; then
    echo "$*: expected one message, but got: $(cat err)" >&2
    exit 1
  fi
}

cat > campus.csv <<END
kind,from,to,department
exact,/fees.html,/bursar/fees,Bursar
folder,/phys/,/science/physics/,Physics
folder,/news/,/news/archive/,Press
END
printf 'kind,from,to,department\nfolder,/phys/labs/,/labs/,Physics\n' > labs.csv
"$PROGRAM" build campus.csv -o old.map
"$PROGRAM" build campus.csv labs.csv -o new.map

# There's a list for each thing that a run can find.
printf '/fees.html\n' > same
printf '/fees.html\n/phys/labs/laser.html\n' > changed
printf '/fees.html\n/news/1\n' > endless
printf '/fees.html\nbad\n' > bad
printf '/library\n' > unmoved
awk 'BEGIN { for (i = 0; i < 20000; i++) print "/phys/labs/" i; print "/news/1" }' > long

expect_every_loss() {
  for list in same changed endless bad unmoved long; do
    expect_loss lookup old.map < "$list"
    expect_loss explain old.map < "$list"
    expect_loss compare old.map new.map "$list"
  done

  expect_loss lookup old.map /fees.html /news/1
  expect_loss explain old.map /fees.html /news/1
  expect_loss --help
}

if [ -e /dev/full ]; then expect_every_loss > /dev/full; fi
expect_every_loss >&-

# This file takes the start of a report, and then can't grow.
(trap '' XFSZ; ulimit -f 1; expect_loss compare old.map new.map long > cut)
[ -s cut ]

# A build prints nothing there, so it has nothing to lose.
"$PROGRAM" build campus.csv -o quiet.map >&-
cmp old.map quiet.map

# A reader that has seen enough ends the run quietly.
mkfifo to_head
head -n 1 < to_head > first &
expect_exit 141 "$PROGRAM" lookup old.map < long > to_head
wait
[ ! -s err ]

# So does one that left before a short report began, even if SIGPIPE is ignored.
mkfifo pipe
: < pipe &
exec 3> pipe
wait
trap '' PIPE
expect_exit 141 "$PROGRAM" lookup old.map < endless >&3
[ ! -s err ]
