# Reviews

## 2027-01-09, at cff4bf0
I found no wrong answer and no crash. There's one bug, which is about time, and only shows on very
large networks.

### What I tried
- The 24 given cases, which pass.
- 6,000 random forests of up to 20 reaches, with costs, gauge error, references and many ties,
  against a separate model that tries every set of sites. The plans' ranks, the controls, errors and
  subtractions, and the gauges listed as mixed or too uncertain all agreed. References changed only
  the table of isolated treatments.
- 150 forests of 25 to 150 reaches, again with the rows shuffled, and with a larger budget. The rank
  never changed with the order, and never fell with the budget.
- About 100 odd files and options: stray quotes, other encodings and line endings, files that are
  empty, cut short, doubled, swapped or linked, circles, extreme numbers, and odd references' names.
- Five shapes of network, with up to 100,000 reaches and budgets from tight to unlimited.

### Bug: a generous budget makes the search run for minutes, whatever `--effort` says
The input is one gauged river with many side streams, each a possible site, and 20 treatments. It's
the star of test/large.sh, with a budget that's meant as "no limit":

    awk -v n=100000 'BEGIN {
      print "reach,flows_into,gauge" > "r.csv"; print "patch,reach,area,treatment" > "p.csv"
      for (i = 0; i < n; i++) {
        print "r" i "," (i ? "r0,possible" : ",existing") > "r.csv"
        print "p" i ",r" i ",10," ((i + 1) % (n / 20) ? "" : "t" i) > "p.csv"
      } }'
    tmp/main r.csv p.csv --budget 100000

It should take a few seconds. README.md and `--help` say that `--effort`, 3 by default, is about how
many seconds the search may take, and the plan has only 21 new gauges. It took over 7 minutes. Every
run below isolates all 20 treatments with 21 gauges. Up to four ran at once, on four cores.

| n | Options | Seconds |
|-|-|-|
| 100,000 | `--budget 100000` | 444 |
| 100,000 | `--budget 10000 --gauge-error 5` | 54 |
| 100,000 | `--budget 21 --gauge-error 5` | 2 |
| 20,000 | `--budget 20000` | 35 |
| 20,000 | `--budget 20000 --effort 1` | 24 |
| 20,000 | `--budget 21` | 2 |
| 5,000 | `--budget 5000` | 2 |

The other four shapes took under 3 seconds with the same budget.

### For the owner to decide
These follow README.md and NOTES.md, but could hurt a user. I saw each one, and each exits with 0.

1. **A named reference is passed over without a word.** In the ticket's first case, make `east` 41
   in place of 26. The burn of 20 is paired with `main_weir`, and the report never mentions a
   reference. The same goes for a reference with 0.1 of treated ground. Should the report say why?
   This is the open question in NOTES.md.
2. **A "reference" can be a small part of the reference watershed.** Say that `east` drains 100, of
   which 85 is above a possible site `up`, and there are gauged treatments of 20 and 100. The plan
   builds `up`, and pairs the 20 with `east (reference, area 15)`. That's `east - up`, for which
   there are no past readings. A new gauge can also shrink a reference until it no longer
   qualifies. Should the report point these out?
3. **A treatment cell that says `reference` is a treatment.** With `--reference east` and that word
   on east's patch, "reference" is counted as a treatment that's isolated with a control, and the
   burn is paired with another gauge. `no treatment`, `0`, `N.A.`, `?`, `#VALUE!` and a long dash
   are treatments too. Should any of these be refused, or mean untreated?
4. **Without `--gauge-error`, any subtraction is trusted.** A burn of 1 below a gauge that reads
   5,000 is "isolated" at 100.0%. An `error` column that says 40 for each gauge is ignored, and the
   report doesn't say so.
5. **Errors under another heading are missed.** With `--gauge-error 2` and a column `accuracy` of
   40s, a gauge is printed with `error 2.0%`. A `price` column is missed too, but there the report
   warns of it.
6. **Two stray quotes can swallow a row.** If two patches in a row have a ditto mark (`"`) as their
   note, the second is read as a part of the first's note. That's valid CSV, but the patch was
   treated, and its gauge is now taken to have only untreated ground.
7. **A file that's cut short in its last cell is accepted.** Losing `burn` makes that patch
   untreated, and a cost of `4000` becomes `40`. Only the missing final newline shows it.
8. **A search that's cut short can leave easy gains.** On a star of 5,000 reaches with about 1,000
   existing gauges and 100 treatments, it isolated 68 and built 48 of the 300 gauges allowed.
   `--effort 30` isolated 99. The report does say that a better plan may exist.
