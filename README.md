# gauges

This command helps researchers at an experimental forest decide where to build a few new stream
gauges. They treat hillsides in different ways, such as by burning or thinning, and want to measure
what each treatment does to the water. But a gauge measures everything uphill of it, so one reading
can mix several treatments.

Subtracting the readings of the next gauges upstream leaves just the water from a gauge's *own
area*, which is the land that drains to it without passing another gauge. A gauge *isolates* a
treatment if that covers enough of its own area, which is 80% by default. The treatment can then be
compared with a *control*, which is a gauge whose own area is similar in size and has no treated
ground. Several treatments can share a control.

You give the command the stream, the land and a budget. It chooses sites that isolate treatments,
pairs each with a control if it can, and lists the treatments that are still mixed together.

## Making a plan
You need two CSV files. The first has a row for each *reach*, which is a stretch of stream. It says
where the reach flows, and whether it has a gauge or could have one. This is example/reaches.csv:

```csv
reach,flows_into,gauge,cost
mouth,,,
main_weir,mouth,existing,
north_fork,main_weir,possible,9000
alder,north_fork,possible,4000
cedar,north_fork,possible,4500
south_fork,main_weir,possible,8000
fern,south_fork,possible,3500
hemlock,south_fork,,
spring,main_weir,possible,3000
```

The second has a row for each *patch* of land, with the reach that it drains into, its area and any
treatment. This is example/patches.csv:

```csv
patch,reach,area,treatment
river_flat,mouth,6,salvage
valley,main_weir,30,
north_slope,north_fork,22,thinning
north_bank,north_fork,3,
alder_hill,alder,18,clearcut
alder_bank,alder,2,
cedar_grove,cedar,24,
south_slope,south_fork,14,fertilizer
fern_hill,fern,16,burn
hemlock_hill,hemlock,12,gaps
spring_hollow,spring,5,
```

In this folder, build the command with `stet build`. Then give it the two files, and the most that
the new gauges may cost:

```sh
tmp/main example/reaches.csv example/patches.csv --budget 21000
```

```text
Treatments: 3 isolated with a control, 0 isolated without one, 2 mixed, 1 unmeasured.
Budget: 21000 of 21000 spent.
No plan within the budget does better.

New gauges
  site        cost
  north_fork  9000
  alder       4000
  cedar       4500
  fern        3500

Isolated treatments
  treatment  treated area  gauge                 share   control
  thinning   22 of 22      north_fork (area 25)  88.0%   cedar (area 24)
  clearcut   18 of 18      alder (area 20)       90.0%   cedar (area 24)
  burn       16 of 16      fern (area 16)        100.0%  cedar (area 24)

Treatments still mixed
  gauge      its own area
  main_weir  fertilizer 22.9%, gaps 19.6%, untreated 57.3%

Treated ground that no gauge measures
  treatment  area
  salvage    6 of 6

Gauges
  gauge       status    own area  reading for its own area
  main_weir   existing  61        main_weir - north_fork - fern
  north_fork  new       25        north_fork - alder - cedar
  alder       new       20        alder
  cedar       new       24        cedar
  fern        new       16        fern
```

This plan builds four gauges. Subtracting the readings of `alder` and `cedar` from that of
`north_fork` leaves an own area of 25, of which 22 is thinned. So the thinning is isolated, and can
be compared with the untreated 24 above `cedar`. The fertilizer and the gaps still share
`main_weir`, and the salvage is below every gauge. The report ends with a list of every patch and
the gauge that it belongs to, which isn't shown here.

A gauge is listed under "Treatments still mixed" if its own area has a treatment that no gauge
isolates, even one that's only diluted by untreated ground. So is one that has two or more
treatments and isolates none, even if all of them are isolated elsewhere. The first line still
counts those treatments as isolated.

## How it chooses
The best plan has, in this order:

1. the most treatments that are isolated and have a control
2. the most treatments that are isolated
3. the lowest cost, and then the fewest new gauges

With up to about 40 possible sites, the search can usually rule out every other plan, and the report
says so. Many treatments, a large budget or sites that cost nothing can put that out of reach, even
with 25 sites. Then it gives the best plan that it found, and says that a better one may exist.

## The input files
Both files are CSV in UTF-8, with a header row. Columns that aren't listed here are ignored.

### Reaches
| Column | What it holds |
|-|-|
| `reach` | The name of a stretch of stream. |
| `flows_into` | The next reach downstream, or blank for an outlet. There can be several outlets. |
| `gauge` | `existing`, `possible` or blank. A gauge sits at the downstream end of its reach. |
| `cost` | What a gauge at a possible site costs. Leave the column out, and each costs 1. |
| `error` | How far the reading at an existing gauge or a possible site may be off, as a percentage (see "Gauge error"). Leave a cell blank, or the column out, to use the figure from `--gauge-error`. Other reaches' cells are ignored. |

If no column is called `cost`, a heading that contains "cost" in any case, such as `Cost (USD)`, is
refused. Beside a `cost` column, one such as `cost notes` is ignored. Other headings, such as
`price`, aren't caught. So whenever there's no `cost` column, the report's second line says that the
budget counts gauges:

    Budget: 4 of 10000 new gauges. There is no "cost" column, so each site counts as 1.

A possible site's cost, or a budget, is refused if it has exactly three digits after its point,
since `9.000` could mean nine or nine thousand. Write it with no mark between thousands, as `9000`
or `9000.00`.

The `error` column is only read with `--gauge-error`. Then, if no column is called `error`, a
heading that contains the word is refused too. The column and both options for error take at most
one decimal place, and no % sign.

### Patches
| Column | What it holds |
|-|-|
| `patch` | The name of a piece of land. |
| `reach` | The reach that it drains into. |
| `area` | Its size in any one unit, with up to 6 decimal places. A point in an area is always a decimal point, so `20.500` is 20.5. |
| `treatment` | Its name, or blank, `none`, `untreated` or `control` for untreated ground. |

Patches that name the same treatment count as one treatment. To tell replicates apart, give each its
own name, such as `burn_1` and `burn_2`.

A mark for a missing value could mean untreated or unknown, so it's refused as the whole of a
treatment cell. The marks are `NA`, `N/A`, `#N/A`, `NaN`, `null`, `<null>` and `-`, in any case.
Leave the cell blank for untreated ground, or give the treatment another name, such as `NA-2`. Other
marks, such as `?` or a long dash, aren't caught, and are taken for treatments.

Don't number the controls: leave their cells blank, or write plain `control` or `untreated`. A
treatment cell is refused if its whole text, in any case, is `reference` or `no treatment`, or is
`control`, `reference` or `untreated` followed by digits, either directly or after one space, `_` or
`-`. Other names aren't caught, so `control_a`, `control burn` and `weed_control_1` are treatments.

## Options
| Option | Default | What it sets |
|-|-|-|
| `--budget N` | required | The most that new gauges may cost. With 0, it assesses what you have. |
| `--share PERCENT` | 80 | How much of a gauge's own area a treatment needs, from 51 to 100. |
| `--area-ratio N` | 2 | How many times larger or smaller than that area a control may be. |
| `--effort N` | 3 | Roughly how many seconds the search may take. |
| `--gauge-error PERCENT` | off | How far a gauge's reading may be off, from 0 to 100. |
| `--max-error PERCENT` | 25 | The limit on the error of a subtraction, 0 or more. It needs `--gauge-error`. |
| `--reference NAME` | none | An existing gauge to prefer as a control. It can be given several times. |

The command exits with 0 when it has printed a plan, with 2 for a mistake in a file or an option,
and with 3 if the report couldn't be written.

## Gauge error
No gauge reads exactly, and a subtraction carries the error of every reading in it. Without
`--gauge-error`, any amount may be subtracted, even 200 from 210. That option gives each gauge's
*figure*, which is the percentage by which its reading may be off, unless it has its own in the
`error` column. The plan then only relies on subtractions that are within a limit:

```sh
tmp/main example/reaches.csv example/patches.csv --budget 21000 --gauge-error 5
```

```text
Treatments: 3 isolated with a control, 0 isolated without one, 0 too uncertain, 2 mixed, 1 unmeasured.
Budget: 21000 of 21000 spent.
No plan within the budget does better.

New gauges
  site        cost
  north_fork  9000
  alder       4000
  cedar       4500
  fern        3500

Isolated treatments
  treatment  treated area  gauge                              share   control
  thinning   22 of 22      north_fork (area 25, error 22.6%)  88.0%   cedar (area 24, error 5.0%)
  clearcut   18 of 18      alder (area 20, error 5.0%)        90.0%   cedar (area 24, error 5.0%)
  burn       16 of 16      fern (area 16, error 5.0%)         100.0%  cedar (area 24, error 5.0%)

Too uncertain to use (error over 25%): none

Treatments still mixed
  gauge      its own area
  main_weir  fertilizer 22.9%, gaps 19.6%, untreated 57.3%

Treated ground that no gauge measures
  treatment  area
  salvage    6 of 6

Gauges
  gauge       status    own area  error  reading for its own area
  main_weir   existing  61        19.0%  main_weir - north_fork - fern
  north_fork  new       25        22.6%  north_fork - alder - cedar
  alder       new       20        5.0%   alder
  cedar       new       24        5.0%   cedar
  fern        new       16        5.0%   fern
```

The *error* of a gauge's own area is the worst case. For each gauge in its subtraction, the first
included, multiply that gauge's figure by all the area uphill of it. Add these, and divide by the
own area. For `north_fork`, that's (5 × 69 + 5 × 20 + 5 × 24) / 25 = 22.6%. With `--gauge-error 7.5`
it would be 33.9%, so `north_fork` isn't built, and thinning stays mixed. An error is compared with
the limit exactly, equal is within it, and it's printed rounded up. An empty own area has none.

The error assumes that:
- Flow is proportional to area. If an own area gives off less water for its size than the land
  above it, the real error can be larger than the printed one.
- Each gauge is off by at most its figure, as a percentage of the true flow, and all of them may be
  off in the worst direction at once.
- No water is lost or delayed between gauges, and the areas are exact.

A gauge that's over the limit neither isolates a treatment nor serves as a control, even if it's an
existing one. Its reading is still subtracted downstream, so an accurate gauge can be worth building
just to keep a poor one out of a subtraction.

"Too uncertain to use" lists every gauge that would isolate a treatment, or has only untreated
ground, but is over the limit, whether it's needed or not. A treatment that has the required share
only at such gauges is counted as *too uncertain*, and not as mixed. That adds nothing to a plan's
rank, so no gauge is built for it. "Treatments still mixed" leaves out a gauge whose only treatment
has the required share.

## Reference gauges
A treatment's control is usually the untreated area that's closest to it in size, by ratio. If you
have a *reference* watershed, which is one that's kept untreated for comparison, name its gauge.
Treatments then take that in preference. The files in example/reference/ have one called `east`:

```sh
tmp/main example/reference/reaches.csv example/reference/patches.csv --budget 5000 --reference east
```

The report then includes this:

```text
Isolated treatments
  treatment  treated area  gauge           share   control
  burn       20 of 20      west (area 20)  100.0%  east (reference, area 26)
```

Without the option, the control would be `main_weir`, whose own area is 21. The same new gauges are
chosen either way.

Give the option once for each reference, in any order. A treatment takes the one that's closest in
size, by ratio, and of two that are as close, the one that comes first under "Gauges". A name is
matched as it is between the two files, so case matters and extra spaces don't. One that's no reach,
or whose reach has no existing gauge, is refused.

A reference still has to qualify as a control. Its own area must have no treated ground, be similar
in size by `--area-ratio`, and be within any limit on error. If no reference qualifies, the
treatment gets the control that it would have had without the option, if any, and the report says
why:

```sh
tmp/main example/reference/reaches.csv example/reference/patches.csv --budget 5000 \
  --reference east --area-ratio 1.2
```

```text
References passed over
  treatment  gauge  reference  reason
  burn       west   east       not similar in size
```

For each row of "Isolated treatments" that has no reference as its control, there's a row for every
reference. The reason is the first of these that's true of the reference's own area in the plan:
`no own area`, `treated ground`, `error over the limit` or `not similar in size`. With no rows, the
section is left out. If yours is passed over for its size, you can raise `--area-ratio`, though that
may change the plan.

## What could mislead you
None of these stops the command, so check your files and the plan for them.

In the files:
- Errors under a heading such as `accuracy` are missed, and every gauge gets the figure from
  `--gauge-error`.
- A ditto mark (`"`) starts a quoted cell, so two of them can swallow a row. A file that's cut short
  in its last cell is accepted, which can make a treated patch untreated, or a cost of 4000 into 40.
- Case matters in names, so `burn` and `Burn` are two treatments.
- A forgotten `flows_into` makes that reach an outlet. If its land is treated, the gauge that it
  really flows to may be offered as a control.

In the plan:
- The rest of an isolating gauge's own area may be another treatment. If that one is isolated
  elsewhere, only the list of patches shows it.
- A control's subtraction may use the treated gauge's own reading. If that reads high, the control
  reads low by as much, which exaggerates the effect.
- A new gauge may be built uphill of a reference. The mark "reference" is then on only a part of
  that watershed, for which you have no past readings.
- The ranking is strict, so one treatment with a control is preferred to any number without one. A
  sliver of a treatment counts as isolating it, however much lies elsewhere, so look at the "treated
  area" column.
- On hundreds of sites, the search can stop with money unspent, and a higher `--effort` can isolate
  more treatments. The report only says that a better plan may exist.

## What's proved, and what's tested
A proved rule has been checked by Stet's prover for every possible input. A tested one has only been
tried on examples and on random forests. `stet prove` checks the proofs, and `stet test --scripts`
runs the tests.

The proofs start once the files have been split into cells, and the cells tidied and matched to
their headings. They stop before the report is put into words. They cover the runs that finish, and
don't rule out a crash. They show that a plan is allowed and rightly assessed, but not that its
sites are well chosen, which is only tested.

**These are proved** for files that are accepted:
- Every reach keeps its name, its downstream reach, its kind of site and its cost. With
  `--gauge-error`, it keeps its figure for error too. No reach is lost, added or listed twice.
- Every patch keeps its name, its reach, its area and its treatment. None is lost or added, and
  patches that name the same treatment share it.
- No treatment cell is one of the seven marks for a missing value, so none of them is taken for a
  treatment or for untreated ground.
- No site's cost ends in a point and three digits, as `9.000` does. The budget is read by the same
  function, though that's only tested.
- A name given to `--reference` is accepted if it's a reach with an existing gauge, and refused if
  not. The references are just the gauges that were named.

**These are proved** for every plan:
- Each patch belongs to the first gauge that its water meets, or to none if it meets none.
- Each gauge is listed once, with the areas of just its own patches, and only the treatments that
  are on them.
- Each subtraction uses only the plan's gauges, and leaves exactly what comes from that gauge's own
  area. This takes a reading to be the sum of what the patches uphill give off, so it doesn't allow
  for water that's lost or delayed on the way.
- With `--gauge-error`, each own area that isn't empty has the error that's described above, rounded
  up to a tenth. If flow is proportional to area, no misreadings within the gauges' figures can put
  the subtraction further off than that.
- A gauge isolates a treatment if that makes up the required share of its own area, and the error is
  within any limit, and only then. Two treatments can't both have that share.
- A gauge qualifies as a control only if its own area has no treated patch, and is within the area
  ratio and any limit on error. There may still be treated ground further uphill, behind a gauge
  that's subtracted.
- An isolated treatment gets a control whenever one of the plan's gauges qualifies. A reference that
  qualifies is preferred, then the gauge that's closest in size, and then the one listed first. A
  reference that doesn't qualify is passed over.
- Where a treatment is isolated with no reference as its control, a reason is found for every
  reference, and it's true of that reference's own area.
- Naming references never changes which new gauges are chosen.
- Every treatment is classed once. One that no gauge isolates is too uncertain if it has the
  required share at some gauge. If not, it's mixed if the water from any of its patches meets a
  gauge, and otherwise unmeasured.
- Existing gauges stay, new ones are only at possible sites, and together they're within the budget.

**Every run checks** that no reach's water runs in a circle, and that every patch drains into a
reach that exists.

**These are only tested:**
- A plan that's called the best really is the best. Both with and without gauge error, it's compared
  with:
  - trying every set of sites, on thousands of forests of up to 10 reaches
  - trying every set of up to three sites, on 12 forests of about 40 sites
  - the known best plan, on forests of 40 sites that are joined from independent catchments: in 24
    searches that run to the end, and 120 more that may be cut short

  On 600 forests of up to about 90 sites, the tests also check that the search's shortcuts never
  rule out a good set. Nothing compares it with the true best on a large forest that has both a
  large budget and treatments that share controls.
- Every new gauge is needed.
- The files are rightly split into cells, their columns are found (the costs and errors among them),
  and a heading such as `Cost (USD)` is refused. Characters that can't be seen in a cell or a
  reference's name are ignored. Every valid file is accepted, and the options are rightly read.
- `control_1` and the like are refused as treatments, and the right reach is named for a circle.
- The right gauges and ground are listed as too uncertain, still mixed or unmeasured. "References
  passed over" has the right rows, and each gives the first reason that's true.
- The plan is rightly put into words. That covers the names, totals, percentages and errors, whether
  the budget is called spent or a count of gauges, which section a treatment is in, and which
  controls are marked as references. The printed report, with its subtractions, is read back and
  compared with a slow model.
- A network of 100,000 reaches with 20 treatments takes a few seconds, whether the budget is tight
  or more than enough, or the sites are free. Tens of thousands of existing gauges take longer, and
  thousands of treatments on one long channel take gigabytes.
