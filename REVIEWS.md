# Reviews

## 2027-01-09, at cff4bf0
I found no wrong answer and no crash. There's one bug, which is about time, and only shows on very
large networks.

### What I tried
- The 24 given cases, which pass.
- 6,000 random forests of up to 20 reaches, with costs, gauge error, references and many ties,
  against a separate model that tries every set of sites. The plans' ranks, the controls, errors and
  subtractions, and the gauges listed as mixed or too uncertain all agreed. References changed only
  the table of isolated treatments.
- 150 forests of 25 to 150 reaches, again with the rows shuffled, and with a larger budget. The rank
  never changed with the order, and never fell with the budget.
- About 100 odd files and options: stray quotes, other encodings and line endings, files that are
  empty, cut short, doubled, swapped or linked, circles, extreme numbers, and odd references' names.
- Five shapes of network, with up to 100,000 reaches and budgets from tight to unlimited.

### Bug: a generous budget makes the search run for minutes, whatever `--effort` says
The input is one gauged river with many side streams, each a possible site, and 20 treatments. It's
the star of test/large.sh, with a budget that's meant as "no limit":

    awk -v n=100000 'BEGIN {
      print "reach,flows_into,gauge" > "r.csv"; print "patch,reach,area,treatment" > "p.csv"
      for (i = 0; i < n; i++) {
        print "r" i "," (i ? "r0,possible" : ",existing") > "r.csv"
        print "p" i ",r" i ",10," ((i + 1) % (n / 20) ? "" : "t" i) > "p.csv"
      } }'
    tmp/main r.csv p.csv --budget 100000

It should take a few seconds. README.md and `--help` say that `--effort`, 3 by default, is about how
many seconds the search may take, and the plan has only 21 new gauges. It took over 7 minutes. Every
run below isolates all 20 treatments with 21 gauges. Up to four ran at once, on four cores.

| n | Options | Seconds |
|-|-|-|
| 100,000 | `--budget 100000` | 444 |
| 100,000 | `--budget 10000 --gauge-error 5` | 54 |
| 100,000 | `--budget 21 --gauge-error 5` | 2 |
| 20,000 | `--budget 20000` | 35 |
| 20,000 | `--budget 20000 --effort 1` | 24 |
| 20,000 | `--budget 21` | 2 |
| 5,000 | `--budget 5000` | 2 |

The other four shapes took under 3 seconds with the same budget.

### For the owner to decide
These follow README.md and NOTES.md, but could hurt a user. I saw each one, and each exits with 0.

1. **A named reference is passed over without a word.** In the ticket's first case, make `east` 41
   in place of 26. The burn of 20 is paired with `main_weir`, and the report never mentions a
   reference. The same goes for a reference with 0.1 of treated ground. Should the report say why?
   This is the open question in NOTES.md.
2. **A "reference" can be a small part of the reference watershed.** Say that `east` drains 100, of
   which 85 is above a possible site `up`, and there are gauged treatments of 20 and 100. The plan
   builds `up`, and pairs the 20 with `east (reference, area 15)`. That's `east - up`, for which
   there are no past readings. A new gauge can also shrink a reference until it no longer
   qualifies. Should the report point these out?
3. **A treatment cell that says `reference` is a treatment.** With `--reference east` and that word
   on east's patch, "reference" is counted as a treatment that's isolated with a control, and the
   burn is paired with another gauge. `no treatment`, `0`, `N.A.`, `?`, `#VALUE!` and a long dash
   are treatments too. Should any of these be refused, or mean untreated?
4. **Without `--gauge-error`, any subtraction is trusted.** A burn of 1 below a gauge that reads
   5,000 is "isolated" at 100.0%. An `error` column that says 40 for each gauge is ignored, and the
   report doesn't say so.
5. **Errors under another heading are missed.** With `--gauge-error 2` and a column `accuracy` of
   40s, a gauge is printed with `error 2.0%`. A `price` column is missed too, but there the report
   warns of it.
6. **Two stray quotes can swallow a row.** If two patches in a row have a ditto mark (`"`) as their
   note, the second is read as a part of the first's note. That's valid CSV, but the patch was
   treated, and its gauge is now taken to have only untreated ground.
7. **A file that's cut short in its last cell is accepted.** Losing `burn` makes that patch
   untreated, and a cost of `4000` becomes `40`. Only the missing final newline shows it.
8. **A search that's cut short can leave easy gains.** On a star of 5,000 reaches with about 1,000
   existing gauges and 100 treatments, it isolated 68 and built 48 of the 300 gauges allowed.
   `--effort 30` isolated 99. The report does say that a better plan may exist.

## 2027-01-09, a second review, at 766f5b7
I looked where the review above didn't, and found no wrong answer, crash or new bug. Its slow search
is still there, and I found two more ways to reach it.

### What I tried
- 1,200 forests of 20 to 42 possible sites, with costs, gauge error and shared controls, against a
  separate program that tries every affordable set. Every plan had the best rank, including the 73
  that weren't called the best.
- 45 forests of 60 to 1,000 sites whose best plan is known, with large budgets and shared controls.
  See question 15.
- 300 forests against the build from before `--reference`. The reports were identical.
- 1,000 forests with their areas and costs scaled up to the largest allowed. They isolated as many
  treatments, with as many gauges, at the scaled cost.
- 10,000 randomly damaged copies of the example. Each was either refused with exit 2, or reported
  with as many patches as another CSV reader finds.
- Pipes as input, one file given as both, the report fed back in, and output that's closed or too
  large for its file.
- A million patches under 1,000 gauges (3 seconds), 110 MB of map outlines in an unused column (under
  1), and 5,000 treatments on a channel of 20,000 reaches (2 seconds, 800 MB).

### More inputs for the slow search
Both should take a few seconds, for the reason given above. Try a fix on them too.

- **It doesn't need a large budget, if sites are free.** Take the star above with n = 50,000, add a
  `cost` column of 0s, and give `--budget 0`. It took 51 seconds, run alone, to build 21 gauges.
- **It doesn't need the side streams to meet at one reach.** Take a main stem of 50,000 reaches,
  gauged at its outlet and with no other sites, and give each reach one side stream that's a possible
  site. I used areas of 5 to 40, and about 20 treated patches at random. With free sites and
  `--budget 0`, it took 92 seconds. With costs of 3000 to 9000, figures for error of 1 to 9 and
  `--budget 1000000000 --gauge-error 5`, I stopped it after 130. Up to four ran at once. When the
  stem's reaches are possible sites too, both take under 2 seconds.

### For the owner to decide
These go on from the list above. They too follow README.md and NOTES.md, and each exits with 0.

9. **A point between thousands is read as a decimal point.** Write the example's costs as `9.000`,
   `4.500` and so on, as much of Europe does, and give `--budget 10000`. The report says "21 of
   10000 spent", for gauges that really cost 21000. Should a cost with three decimal places be
   refused, even if they end in 0?
10. **Numbered controls are treatments.** README.md says to name replicates `burn_1` and `burn_2`.
    Someone who also writes `control_1` and `control_2` gets four isolated treatments, and no control
    for any. Likewise `burn` and `Burn` at one gauge are two treatments, "still mixed" with each
    other. Should such names be refused, or warned of?
11. **The rest of an isolating gauge's area may be another treatment.** A gauge with 80 of thinning
    and 20 of clearcut isolates the thinning at 80.0%. If the clearcut is isolated elsewhere, the
    report says "Treatments still mixed: none", just as if the 20 were untreated. Only the list of
    patches shows it. Should the gauge's row name the other treatment?
12. **A control can be worked out from the treated gauge's own reading.** A gauged burn of 20 flows
    into a weir with 20 of untreated ground. Its control is `weir - burn`, in preference to a
    separately gauged, untreated stream of 21, even with `--gauge-error 5`, where their errors are
    15% and 5%. If the burn's gauge reads high, that control reads low by as much, which doubles the
    false effect. Should a control that doesn't subtract the treatment's gauge be preferred?
13. **A forgotten `flows_into` can make a false control.** Leave it blank for a clearcut stream that
    really flows into the weir. It becomes a second outlet, and the weir is offered as an untreated
    control. The only sign is that the clearcut is called unmeasured. Should the report list the
    outlets?
14. **The ranking can leave most of the treated ground unmeasured.** One pair, at 1000 and 4000, is
    built in preference to five gauges at 1000 that would isolate all five treatments without
    controls. And a gauge on 1 of a burn's 101 is built at 4000, in preference to one on the other
    100 at 4001, with a budget of 10000. Both say "No plan within the budget does better", and both
    list the unmeasured ground. NOTES.md has these rules. Are they wanted this strictly?
15. **The search gives up well before `--effort` seconds.** At the default of 3, each of the 45
    forests took under a second here. Up to 120 sites, it always found the best plan. At 250 it
    missed at most one treatment, at 500 five, and at 1,000 up to 58 of 266, with a quarter of the
    budget unspent. The report does say that a better plan may exist. Should it search for longer by
    default?
