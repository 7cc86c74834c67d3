Treatments: 0 isolated with a control, 2 isolated without one, 0 mixed, 0 unmeasured.
Budget: 0 of 0 new gauges. There is no "cost" column, so each site counts as 1.
No plan within the budget does better.

New gauges: none

Isolated treatments
  treatment  treated area  gauge        share   control
  burn       9 of 16       a (area 10)  90.0%   (none)
  thinning   10 of 14      b (area 10)  100.0%  (none)

Treatments still mixed
  gauge  its own area
  weir   thinning 30.0% (isolated), burn 20.0% (isolated), untreated 50.0%

Treated ground that no gauge measures: none

Gauges
  gauge  status    own area  reading for its own area
  weir   existing  10        weir - a - b - c
  a      existing  10        a
  b      existing  10        b
  c      existing  10        c

Patches
  patch  area  treatment  gauge
  p1     9     burn       a
  p2     1     thinning   a
  p3     10    thinning   b
  p4     5     burn       c
  p5     5     untreated  c
  p6     2     burn       weir
  p7     3     thinning   weir
  p8     5     untreated  weir
