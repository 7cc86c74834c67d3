#!/bin/sh
# Gives the built program far more money than it needs, and checks that it still keeps to --effort.
set -eu

# Writes a gauged outlet, and $1 side streams that are possible sites. Side stream i flows into
# reach number $2 of a main stem that has no sites, and costs $3. Both are awk expressions. Every
# reach has a patch of 10, and 20 of the side streams have a treatment each.
forest() {
  awk -v n="$1" -v last=0 'BEGIN {
    print "reach,flows_into,gauge,cost" > "reaches.csv"
    print "patch,reach,area,treatment" > "patches.csv"
    print "m0,,existing," > "reaches.csv"
    print "m0,m0,10," > "patches.csv"
    for (i = 1; i <= n; i++) {
      if ('"$2"' > last) {
        last++
        print "m" last ",m" (last - 1) ",," > "reaches.csv"
        print "m" last ",m" last ",10," > "patches.csv"
      }

      print "s" i ",m" last ",possible," ('"$3"') > "reaches.csv"
      print "s" i ",s" i ",10," (i % int(n / 20) ? "" : "t" i) > "patches.csv"
    }
  }'
}

# Plans with these options, both with and without gauge error. Each run has $1 seconds, which is
# about ten times what it needs, and has to pair the 20 treatments with 21 new gauges.
plan() {
  seconds=$1
  shift
  for error in '' '--gauge-error 5'; do
    timeout "$seconds" "$PROGRAM" reaches.csv patches.csv "$@" $error > out \
      || { echo "$* $error: exit code $?, with $seconds seconds allowed"; exit 1; }
    head -n 2 out
    grep -q '^Treatments: 20 isolated with a control' out
    [ "$(grep -c '^  s[0-9]*  *new ' out)" = 21 ]
  done
}

forest 99999 0 1
plan 30 --budget 100000

forest 49999 0 0
plan 30 --budget 0

forest 50000 'i - 1' 0
plan 30 --budget 0

# Nor does it matter how many side streams meet at a reach, or why the money never runs out.
for stem in 0 'int(i / 100)' 'i - 1'; do
  forest 40000 "$stem" '3000 + i * 7919 % 6001'
  plan 10 --effort 1 --budget 1000000000

  forest 40000 "$stem" 'i % 2'
  plan 10 --effort 1 --budget 21
done
