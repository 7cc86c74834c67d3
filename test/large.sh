#!/bin/sh
# Runs the built program on networks of 100,000 reaches, far larger than any experimental forest's.
set -eu

# Every reach is a possible site and has one patch, and 20 of the patches are treated. Reach i flows
# into the one that the awk expression $1 gives. $2 is the budget, $3 the number of treatments that
# get a control, and $4 has any other options.
plan() {
  awk 'BEGIN {
    print "reach,flows_into,gauge" > "reaches.csv"
    print "patch,reach,area,treatment" > "patches.csv"
    for (i = 0; i < 100000; i++) {
      print "r" i "," (i == 0 ? ",existing" : "r" ('"$1"') ",possible") > "reaches.csv"
      print "p" i ",r" i ",10," (i % 5000 == 4999 ? "t" i : "") > "patches.csv"
    }
  }'
  "$PROGRAM" reaches.csv patches.csv --budget "$2" ${4-} > out
  head -n 3 out
  grep -q "^Treatments: $3 isolated with a control" out
  grep -q "^Budget: $2 of $2 new gauges" out
  [ "$(grep -c '^  p[0-9]' out)" = 100000 ]
}

# In a star, each treatment takes one gauge, and they share a control.
plan '0' 6 5

# In a binary tree, the last ten treatments are on headwaters, and take one gauge each too.
plan 'int((i - 1) / 2)' 6 5

# In one long channel, only the top treatment can do with one gauge. The control is just below it.
plan 'i - 1' 2 1

# With gauge error, the treatments on headwaters are as good as before.
plan '0' 6 5 '--gauge-error 5'
plan 'int((i - 1) / 2)' 6 5 '--gauge-error 5'

# In the channel, the control is now a reading of 20 less one of 10.
plan 'i - 1' 2 1 '--gauge-error 5'
grep -q '(area 10, error 15.0%)$' out

# The star's outlet is nearly 100,000 times the size of a treatment, so it's only a control with a
# ratio to match. It still has treated ground unless all 20 treatments are gauged.
plan '0' 20 20 '--area-ratio 100000 --reference r0'
[ "$(grep -c ' r0 (reference, area 999800)$' out)" = 20 ]

# A long channel that ends in a circle of two. Only the last two rows are on it.
awk 'BEGIN {
  print "reach,flows_into,gauge"
  for (i = 0; i < 100000; i++) print "r" i ",r" (i < 99999 ? i + 1 : i - 1) ","
}' > reaches.csv
code=0
"$PROGRAM" reaches.csv patches.csv --budget 0 2> err || code=$?
[ "$code" = 2 ]
grep -q 'line 100000: the water from reach "r99998" runs in a circle' err
