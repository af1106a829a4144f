#!/bin/sh
# Runs each command on far more rules than a campus has. The set has one chain of 100,000 rules, a
# folder with 100,000 children, and a path that's 50,000 segments deep.
set -eu
. "$(dirname "$0")/helpers.sh"
count=${COUNT:-100000}

awk -v count="$count" 'BEGIN {
  print "kind,from,to,department,note"
  for (i = 0; i < count; i++) {
    printf "exact,/page/%d,/page/%d,Department %d,Redesign %d\n", i, i + 1, i % 90, i % 30
    printf "folder,/staff/%d/,/people/%d/,Department %d,\n", i, i, i % 90
  }
  printf "exact,"
  for (i = 0; i < 50000; i++) printf "/deep"
  print ",/shallow,Library,"
}' > rules.csv
awk -v count="$count" 'BEGIN {
  for (i = 0; i < count; i++) {
    printf "/page/%d -> /page/%d\n", i, count
    printf "/staff/%d/cv.pdf -> /people/%d/cv.pdf\n", i, i
  }
  for (i = 0; i < 50000; i++) printf "/deep"
  print " -> /shallow"
}' > expected
cut -d ' ' -f 1 expected > addresses

"$PROGRAM" build rules.csv -o old.map
"$PROGRAM" lookup old.map < addresses > answers
cmp expected answers

"$PROGRAM" explain old.map /page/0 > explained
[ "$(grep -c '^    exact ' explained)" = "$count" ]

# One more rule at the chain's end changes where all of it leads.
printf 'kind,from,to,department\nexact,/page/%d,/home,Press\n' "$count" > more.csv
"$PROGRAM" build rules.csv more.csv -o new.map
expect_exit 1 "$PROGRAM" compare old.map new.map addresses > compared
[ "$(tail -n 1 compared | tr -d ,)" = "$((count + 1)) the same $count changed 0 over the hop limit" ]

# A rule back to its start makes it a loop.
printf 'kind,from,to,department\nexact,/page/%d,/page/0,Press\n' "$count" > back.csv
expect_exit 1 "$PROGRAM" build rules.csv back.csv -o loop.map
[ ! -e loop.map ]
[ "$(grep -c '^  exact ' err)" = "$((count + 1))" ]
