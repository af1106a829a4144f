#!/bin/sh
# Tests what the built program, $PROGRAM, does when its standard output can't be written.
set -eu

# Runs a command with standard output as it is, and checks that its loss is reported.
expect_loss() {
  code=0
  "$PROGRAM" "$@" 2> err || code=$?
  if [ "$code" != 101 ] || [ "$(grep -c 'standard output' err)" != 1 ]; then
    echo "$*: expected exit code 101 and one message, but got $code: $(cat err)" >&2
    exit 1
  fi
}

cat > campus.csv <<END
kind,from,to,department
exact,/fees.html,/bursar/fees,Bursar
folder,/phys/,/science/physics/,Physics
folder,/news/,/news/archive/,Press
END
printf 'kind,from,to,department\nfolder,/phys/labs/,/labs/,Physics\n' > labs.csv
"$PROGRAM" build campus.csv -o old.map
"$PROGRAM" build campus.csv labs.csv -o new.map
printf '/fees.html\n/phys/labs/laser.html\n' > changed
printf '/fees.html\nbad\n' > bad

if [ -e /dev/full ]; then
  expect_loss compare old.map new.map changed > /dev/full
  expect_loss lookup old.map /fees.html /news/1 > /dev/full
  expect_loss explain old.map /fees.html /news/1 > /dev/full
  expect_loss lookup old.map < bad > /dev/full
fi
