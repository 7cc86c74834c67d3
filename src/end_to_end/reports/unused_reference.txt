Treatments: 0 isolated with a control, 0 isolated without one, 2 mixed, 0 unmeasured.
Budget: 0 of 0 new gauges. There is no "cost" column, so each site counts as 1.
No plan within the budget does better.

New gauges: none

Isolated treatments: none

Treatments still mixed
  gauge  its own area
  weir   burn 50.0%, thinning 50.0%

Treated ground that no gauge measures: none

Gauges
  gauge  status    own area  reading for its own area
  weir   existing  20        weir - east
  east   existing  20        east

Patches
  patch  area  treatment  gauge
  a      10    burn       weir
  b      10    thinning   weir
  e      20    untreated  east
