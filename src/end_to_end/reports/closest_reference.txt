Treatments: 2 isolated with a control, 0 isolated without one, 0 mixed, 0 unmeasured.
Budget: 0 of 0 new gauges. There is no "cost" column, so each site counts as 1.
No plan within the budget does better.

New gauges: none

Isolated treatments
  treatment  treated area  gauge            share   control
  burn       20 of 20      alder (area 20)  100.0%  old_north (reference, area 17)
  thinning   30 of 30      birch (area 30)  100.0%  old_south (reference, area 33)

Treatments still mixed: none

Treated ground that no gauge measures: none

Gauges
  gauge      status    own area  reading for its own area
  alder      existing  20        alder
  birch      existing  30        birch
  old_north  existing  17        old_north
  old_south  existing  33        old_south
  pine       existing  20        pine

Patches
  patch  area  treatment  gauge
  a      20    burn       alder
  b      30    thinning   birch
  n      17    untreated  old_north
  s      33    untreated  old_south
  p      20    untreated  pine
