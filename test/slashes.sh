#!/bin/sh
# Runs each command on a map built with --either-slash. It has one chain of 100,000 rules, each of
# which leads to the other form of the next one's page, and a path that's 50,000 segments deep. A second
# map has 100,000 rules that only add a slash.
set -eu
. "$(dirname "$0")/helpers.sh"
count=${COUNT:-100000}

awk -v count="$count" 'BEGIN {
  print "kind,from,to,department" > "rules.csv"
  for (i = 0; i < count; i++) {
    printf "exact,/page/%d,/page/%d/,Web\n", i, i + 1 > "rules.csv"
    printf "/page/%d -> /page/%d/\n/page/%d/ -> /page/%d/\n", i, count, i, count > "expected"
  }
  for (i = 0; i < 50000; i++) deep = deep "/deep"
  print "exact," deep "/,/shallow,Library" > "rules.csv"
  print deep " -> /shallow" > "expected"
}'
cut -d ' ' -f 1 expected > addresses

"$PROGRAM" build rules.csv --either-slash -o new.map
"$PROGRAM" lookup new.map < addresses > answers
cmp expected answers

"$PROGRAM" explain new.map /page/0/ > explained
[ "$(grep -c '^    exact /page/[0-9]* -> ' explained)" = "$count" ]

# Without the option, only the last rule's own page ends at the same place.
"$PROGRAM" build rules.csv -o old.map
expect_exit 1 "$PROGRAM" compare old.map new.map addresses > compared
[ "$(tail -n 1 compared | tr -d ,)" = "1 the same $((2 * count)) changed 0 over the hop limit" ]

# A rule back to its start makes it a loop. The query rule has the build look for others too.
printf 'kind,from,to,department\nexact,/page/%d,/page/0/,Press\nquery,/p?x,/q,Press\n' "$count" > back.csv
expect_exit 1 "$PROGRAM" build rules.csv back.csv --either-slash -o loop.map
[ ! -e loop.map ]
[ "$(grep -c '^  exact ' err)" = "$((count + 1))" ]

# Rules that only add a slash make no loop, and each page goes on to the folder rule.
awk -v count="$count" 'BEGIN {
  print "kind,from,to,department\nfolder,/dept/,/school/,Web" > "rules.csv"
  for (i = 0; i < count; i++) {
    printf "exact,/dept/%d,/dept/%d/,Web\n", i, i > "rules.csv"
    printf "/dept/%d -> /school/%d/\n/dept/%d/ -> /school/%d/\n", i, i, i, i > "expected"
  }
}'
"$PROGRAM" build rules.csv --either-slash -o new.map
cut -d ' ' -f 1 expected | "$PROGRAM" lookup new.map | cmp expected -
