# gauges

A gauge in a stream measures everything uphill of it. This command picks where to build a few new
ones so that their readings, subtracted from one another, isolate single treatments. It pairs each
isolated treatment with a similar untreated area, and lists the treatments that are still mixed.

Build it with `stet build`, and then run:

    tmp/main example/reaches.csv example/patches.csv --budget 21000

```text
Treatments: 3 isolated with a control, 0 isolated without one, 2 mixed, 1 unmeasured.
Budget: 21000 of 21000 spent.
No plan within the budget does better.

New gauges
  site        cost
  north_fork  9000
  alder       4000
  cedar       4500
  fern        3500

Isolated treatments
  treatment  treated area  gauge                 share   control
  thinning   22 of 22      north_fork (area 25)  88.0%   cedar (area 24)
  clearcut   18 of 18      alder (area 20)       90.0%   cedar (area 24)
  burn       16 of 16      fern (area 16)        100.0%  cedar (area 24)

Treatments still mixed
  gauge      its own area
  main_weir  fertilizer 22.9%, gaps 19.6%, untreated 57.3%

Treated ground that no gauge measures
  treatment  area
  salvage    6 of 6

Gauges
  gauge       status    own area  reading for its own area
  main_weir   existing  61        main_weir - north_fork - fern
  north_fork  new       25        north_fork - alder - cedar
  alder       new       20        alder
  cedar       new       24        cedar
  fern        new       16        fern
```

A gauge is listed under "Treatments still mixed" if its own area has a treatment that no gauge
isolates. So is one that has two or more treatments and isolates none, even if all of them are
isolated elsewhere. The first line still counts those treatments as isolated.

The report ends with a list of every patch and the gauge that it belongs to.

## Gauge error
No gauge reads exactly, and a subtraction carries the error of every reading in it. Without
`--gauge-error`, any amount may be subtracted, even 200 from 210. With it, the plan only relies on
subtractions that are within a limit:

    tmp/main example/reaches.csv example/patches.csv --budget 21000 --gauge-error 5

```text
Treatments: 3 isolated with a control, 0 isolated without one, 0 too uncertain, 2 mixed, 1 unmeasured.
Budget: 21000 of 21000 spent.
No plan within the budget does better.

New gauges
  site        cost
  north_fork  9000
  alder       4000
  cedar       4500
  fern        3500

Isolated treatments
  treatment  treated area  gauge                              share   control
  thinning   22 of 22      north_fork (area 25, error 22.6%)  88.0%   cedar (area 24, error 5.0%)
  clearcut   18 of 18      alder (area 20, error 5.0%)        90.0%   cedar (area 24, error 5.0%)
  burn       16 of 16      fern (area 16, error 5.0%)         100.0%  cedar (area 24, error 5.0%)

Too uncertain to use (error over 25%): none

Treatments still mixed
  gauge      its own area
  main_weir  fertilizer 22.9%, gaps 19.6%, untreated 57.3%

Treated ground that no gauge measures
  treatment  area
  salvage    6 of 6

Gauges
  gauge       status    own area  error  reading for its own area
  main_weir   existing  61        19.0%  main_weir - north_fork - fern
  north_fork  new       25        22.6%  north_fork - alder - cedar
  alder       new       20        5.0%   alder
  cedar       new       24        5.0%   cedar
  fern        new       16        5.0%   fern
```

The *error* of a gauge's own area is the worst case. For each gauge in its subtraction, the first
included, multiply that gauge's figure by all the area uphill of it. Add these, and divide by the
own area. For `north_fork`, that's (5 × 69 + 5 × 20 + 5 × 24) / 25 = 22.6%. With `--gauge-error 7.5`
it would be 33.9%, so `north_fork` isn't built, and thinning stays mixed. An error is compared with
the limit exactly, equal is within it, and it's printed rounded up. An empty own area has none.

The error assumes that:
- Flow is proportional to area. If an own area gives off less water for its size than the land
  above it, the real error can be larger than the printed one.
- Each gauge is off by at most its figure, as a percentage of the true flow, and all of them may be
  off in the worst direction at once.
- No water is lost or delayed between gauges, and the areas are exact.

A gauge that's over the limit neither isolates a treatment nor serves as a control, even if it's an
existing one. Its reading is still subtracted downstream, so an accurate gauge can be worth building
just to keep a poor one out of a subtraction.

"Too uncertain to use" lists every gauge that would isolate a treatment, or has only untreated
ground, but is over the limit, whether it's needed or not. A treatment that has the required share
only at such gauges is counted as *too uncertain*, and not as mixed. That adds nothing to a plan's
rank, so no gauge is built for it. "Treatments still mixed" leaves out a gauge whose only treatment
has the required share.

## Reference gauges
A treatment's control is usually the untreated area that's closest to it in size. If you have a
reference watershed, name its gauge, and treatments take that in preference:

    tmp/main reaches.csv patches.csv --budget 5000 --reference east

The `control` column then reads `east (reference, area 26)`, or with `--gauge-error`,
`east (reference, area 26, error 5.0%)`. The same new gauges are chosen as without the option.

Give the option once for each reference, in any order. A treatment takes the one that's closest in
size, by ratio, and of two that are as close, the one that comes first under "Gauges". A name is
matched as it is between the two files, so case matters and extra spaces don't. One that's no reach,
or whose reach has no existing gauge, is refused.

A reference still has to qualify as a control. Its own area must have no treated ground, be similar
in size by `--area-ratio`, and be within any limit on error. If no reference qualifies, the
treatment gets the control that it would have had without the option, if any, and the report says
why:

    References passed over
      treatment  gauge  reference  reason
      burn       alder  east       not similar in size

For each row of "Isolated treatments" that has no reference as its control, there's a row for every
reference. The reason is the first of these that's true of the reference's own area in the plan:
`no own area`, `treated ground`, `error over the limit` or `not similar in size`. With no rows, the
section is left out. If yours is passed over for its size, you can raise `--area-ratio`, though that
may change the plan.

## Input
Both files are CSV in UTF-8, with a header row. Other columns are ignored.

| Reaches | |
|-|-|
| `reach` | The name of a stretch of stream. |
| `flows_into` | The next reach downstream, or blank for an outlet. There can be several outlets. |
| `gauge` | `existing`, `possible` or blank. A gauge sits at the downstream end of its reach. |
| `cost` | What a gauge at a possible site costs. Leave the column out, and each costs 1. |
| `error` | Optional. The figure for an existing gauge or a possible site, in place of `--gauge-error`'s. Leave a cell blank to use the option's. Other reaches' cells are ignored. |

If no column is called `cost`, a heading that contains "cost" in any case, such as `Cost (USD)`, is
refused. Beside a `cost` column, one such as `cost notes` is ignored. Other headings, such as
`price`, aren't caught. So whenever there's no `cost` column, the report's second line says that the
budget counts gauges:

    Budget: 4 of 10000 new gauges. There is no "cost" column, so each site counts as 1.

A possible site's cost, or a budget, is refused if it has exactly three digits after its point,
since `9.000` could mean nine or nine thousand. Write it with no mark between thousands, as `9000`
or `9000.00`.

The `error` column is only read with `--gauge-error`. Then, if no column is called `error`, a heading
that contains the word is refused too. The column and both options for error take at most one
decimal place, and no % sign.

| Patches | |
|-|-|
| `patch` | The name of a piece of land. |
| `reach` | The reach that it drains into. |
| `area` | In any one unit, with up to 6 decimal places. A point in an area is always a decimal point, so `20.500` is 20.5. |
| `treatment` | Its name, or blank, `none`, `untreated` or `control` for untreated ground. |

Patches that name the same treatment count as one treatment. To tell replicates apart, give each its
own name, such as `burn_1` and `burn_2`.

A mark for a missing value could mean untreated or unknown, so it's refused as the whole of a
treatment cell. The marks are `NA`, `N/A`, `#N/A`, `NaN`, `null`, `<null>` and `-`, in any case.
Leave the cell blank for untreated ground, or give the treatment another name, such as `NA-2`. Other
marks, such as `?` or a long dash, aren't caught, and are taken for treatments.

Don't number the controls: leave their cells blank, or write plain `control` or `untreated`. A
treatment cell is refused if its whole text, in any case, is `reference` or `no treatment`, or is
`control`, `reference` or `untreated` followed by digits, either directly or after one space, `_` or
`-`. Other names aren't caught, so `control_a`, `control burn` and `weed_control_1` are treatments.

| Option | Default | |
|-|-|-|
| `--budget N` | required | The most that new gauges may cost. With 0, it assesses what you have. |
| `--share PERCENT` | 80 | How much of a gauge's own area a treatment needs, from 51 to 100. |
| `--area-ratio N` | 2 | How many times larger or smaller than that area a control may be. |
| `--effort N` | 3 | Roughly how many seconds the search may take. |
| `--gauge-error PERCENT` | off | How far a gauge's reading may be off, from 0 to 100. |
| `--max-error PERCENT` | 25 | The limit on an own area's error, 0 or more. It needs `--gauge-error`. |
| `--reference NAME` | none | An existing gauge to prefer as a control. It can be given several times. |

It exits with 0 when it has printed a plan, with 2 for a mistake in a file or an option, and with 3
if the report couldn't be written.

## How it chooses
A gauge's *own area* is the land that drains to it without passing another gauge. A *control* is a
gauge whose own area has no treated ground. The best plan has, in this order:

1. the most treatments that are isolated and have a control
2. the most treatments that are isolated
3. the lowest cost, and then the fewest new gauges

With up to about 40 possible sites, the search can usually rule out every other plan, and the report
says so. Many treatments, a large budget or sites that cost nothing can put that out of reach, even
with 25 sites. Then it gives the best plan that it found, and says that a better one may exist.

## What's proved, and what's tested
The proofs start once the files have been split into cells, and the cells tidied and matched to
their headings. They stop before the report is put into words. They cover the runs that finish, and
don't rule out a crash. They show that a plan is allowed and rightly assessed, but not that its
sites are well chosen, which is only tested.

**Proved,** for files that are accepted:
- Every reach keeps its name, its downstream reach, its kind of site and its cost. With
  `--gauge-error`, it keeps its figure for error too. No reach is lost, added or listed twice.
- Every patch keeps its name, its reach, its area and its treatment. None is lost or added, and
  patches that name the same treatment share it.
- No treatment cell is one of the seven marks for a missing value, so none of them is taken for a
  treatment or for untreated ground.
- No site's cost ends in a point and three digits, as `9.000` does. The budget is read by the same
  function, though that's only tested.
- A name given to `--reference` is accepted if it's a reach with an existing gauge, and refused if
  not. The references are just the gauges that were named.

**Proved,** for every plan:
- Each patch belongs to the first gauge that its water meets, or to none if it meets none.
- Each gauge is listed once, with the areas of just its own patches, and only the treatments that
  are on them.
- Each subtraction uses only the plan's gauges, and leaves exactly what comes from that gauge's own
  area. This takes a reading to be the sum of what the patches uphill give off, so it doesn't allow
  for water that's lost or delayed on the way.
- With `--gauge-error`, each own area that isn't empty has the error that's described above, rounded
  up to a tenth. If flow is proportional to area, no misreadings within the gauges' figures can put
  the subtraction further off than that.
- A gauge isolates a treatment if that makes up the required share of its own area, and the error is
  within any limit, and only then. Two treatments can't both have that share.
- A gauge qualifies as a control only if its own area has no treated patch, and is within the area
  ratio and any limit on error. There may still be treated ground further uphill, behind a gauge
  that's subtracted.
- An isolated treatment gets a control whenever one of the plan's gauges qualifies. A reference that
  qualifies is preferred, then the gauge that's closest in size, and then the one listed first. A
  reference that doesn't qualify is passed over.
- Where a treatment is isolated with no reference as its control, a reason is found for every
  reference, and it's true of that reference's own area.
- Naming references never changes which new gauges are chosen.
- Every treatment is classed once. One that no gauge isolates is too uncertain if it has the
  required share at some gauge. If not, it's mixed if the water from any of its patches meets a
  gauge, and otherwise unmeasured.
- Existing gauges stay, new ones are only at possible sites, and together they're within the budget.

**Checked on every run:** no reach's water runs in a circle, and every patch drains into a reach
that exists.

**Only tested:**
- That a plan which is called the best is the best. Both with and without gauge error, it's compared
  with:
  - trying every set of sites, on thousands of forests of up to 10 reaches
  - trying every set of up to three sites, on 12 forests of about 40 sites
  - the known best plan, on forests of 40 sites that are joined from independent catchments: in 24
    searches that run to the end, and 120 more that may be cut short

  On 600 forests of up to about 90 sites, the tests also check that the search's shortcuts never
  rule out a good set. Nothing compares it with the true best on a large forest that has both a
  large budget and treatments that share controls.
- That every new gauge is needed.
- Splitting the files into cells, finding the columns (the costs and errors among them), refusing a
  heading such as `Cost (USD)`, ignoring characters that can't be seen in a cell or a reference's
  name, accepting every valid file, and reading the options.
- Refusing `control_1` and the like as treatments, and which reach is named for a circle.
- Putting the plan into words: the names, totals, percentages and errors, whether the budget is
  called spent or a count of gauges, which section a treatment is in, which controls are marked as
  references, which rows "References passed over" has and that each gives the first reason that's
  true, and which gauges are listed as too uncertain or still mixed. The printed report, with its
  subtractions, is read back and compared with a slow model.
- Networks of 100,000 reaches with 20 treatments, which take a few seconds, whether the budget is
  tight or more than enough, or the sites are free. Tens of thousands of existing gauges take
  longer, and thousands of treatments on one long channel take gigabytes.
