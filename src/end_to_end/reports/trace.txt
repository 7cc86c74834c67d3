Treatments: 1 isolated with a control, 0 isolated without one, 1 mixed, 0 unmeasured.
Budget: 3 of 3 new gauges. There is no "cost" column, so each site counts as 1.
No plan within the budget does better.

New gauges
  site   cost
  stem   1
  north  1
  south  1

Isolated treatments
  treatment  treated area  gauge           share  control
  clearcut   40 of 45      stem (area 42)  95.2%  north (area 35)

Treatments still mixed
  gauge  its own area
  south  road <0.1%, untreated 99.9%

Treated ground that no gauge measures
  treatment  area
  clearcut   5 of 45

Gauges
  gauge  status  own area  reading for its own area
  stem   new     42        stem - north - south
  north  new     35        north
  south  new     90.05     south

Patches
  patch  area  treatment  gauge
  p1     5     clearcut   (unmeasured)
  p2     40    clearcut   stem
  p3     35    untreated  north
  p4     90    untreated  south
  p5     0.05  road       south
  p6     2     untreated  stem
