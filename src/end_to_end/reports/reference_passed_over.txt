Treatments: 2 isolated with a control, 0 isolated without one, 0 mixed, 0 unmeasured.
Budget: 4000 of 5000 spent.
No plan within the budget does better.

New gauges
  site   cost
  alder  4000

Isolated treatments
  treatment  treated area  gauge            share   control
  burn       20 of 20      alder (area 20)  100.0%  main_weir (area 21)
  thinning   50 of 50      south (area 50)  100.0%  east (reference, area 41)

References passed over
  treatment  gauge  reference  reason
  burn       alder  east       not similar in size

Treatments still mixed: none

Treated ground that no gauge measures: none

Gauges
  gauge      status    own area  reading for its own area
  main_weir  existing  21        main_weir - alder
  alder      new       20        alder
  east       existing  41        east
  south      existing  50        south

Patches
  patch  area  treatment  gauge
  p1     21    untreated  main_weir
  p2     20    burn       alder
  p3     41    untreated  east
  p4     50    thinning   south
