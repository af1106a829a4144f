#!/bin/sh
# Runs each command on pages that have 100,000 query rules.
set -eu
. "$(dirname "$0")/helpers.sh"
count=${COUNT:-100000}

# The rules of /cms share all but one parameter, and those of /grid share each with thousands more.
# /flags has every set of a few flags. Each rule of /next leads to the one after it, and each rule
# of /into leads into one long chain.
awk -v count="$count" '
function rule(from, to, end) {
  print "query," from "," to ",Web" > "rules.csv"
  print from "&utm=x -> " end > "expected"
}
BEGIN {
  print "kind,from,to,department" > "rules.csv"
  for (i = 1; i <= count; i++) {
    rule("/cms?view=article&id=" i "&option=content&lang=en", "/page/" i, "/page/" i "?utm=x")

    grid = ""
    for (place = 1; place <= count; place *= 10) grid = grid "&d" place "=" int(i / place) % 10
    rule("/grid?" substr(grid, 2), "/cell/" i, "/cell/" i "?utm=x")

    flags = ""
    for (bit = 1; bit <= i; bit *= 2) if (int(i / bit) % 2) flags = flags "&f" bit
    rule("/flags?" substr(flags, 2), "/set/" i, "/set/" i "?utm=x")

    rule("/into?id=" i, "/chain/1?from=" i, "/chain/" count + 1 "?from=" i)
    print "exact,/chain/" i ",/chain/" i + 1 ",Web" > "rules.csv"
    print "query,/next?t=x&id=" i ",/next?id=" i + 1 "&t=x,Web" > "rules.csv"
  }
}'
cut -d ' ' -f 1 expected > addresses

"$PROGRAM" build rules.csv -o old.map
"$PROGRAM" lookup old.map < addresses > answers
cmp expected answers

grep '^/cms' addresses | "$PROGRAM" explain old.map > explained
[ "$(grep -c '^    query ' explained)" = "$count" ]

"$PROGRAM" compare old.map old.map addresses > compared
[ "$(tr -d , < compared)" = "$((4 * count)) the same 0 changed 0 over the hop limit" ]

# One visitor matches every rule of /cms, and another none.
awk -v count="$count" 'BEGIN {
  printf "/cms?view=article&option=content&lang=en"
  for (i = count; i >= 1; i--) printf "&id=%d", i
  printf "\n/cms?view=article&option=content"
  for (i = count; i >= 1; i--) printf "&id=%d&junk%d", i, i
  print ""
}' | "$PROGRAM" lookup old.map > answers
[ "$(grep -c " -> /page/1?id=$count&.*&id=2\$" answers)" = 1 ]
[ "$(grep -c ' has no rule$' answers)" = 1 ]

# A rule back to the start of /next makes it a loop.
printf 'kind,from,to,department\nquery,/next?id=%d,/next?id=1&t=x,Press\n' $((count + 1)) > back.csv
expect_exit 1 "$PROGRAM" build rules.csv back.csv -o loop.map
[ ! -e loop.map ]
[ "$(grep -c '^  query ' err)" = "$((count + 1))" ]
