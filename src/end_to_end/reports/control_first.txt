Treatments: 1 isolated with a control, 0 isolated without one, 0 mixed, 2 unmeasured.
Budget: 4000 of 4000 spent.
No plan within the budget does better.

New gauges
  site   cost
  alder  1000
  cedar  3000

Isolated treatments
  treatment  treated area  gauge            share   control
  burn       20 of 20      alder (area 20)  100.0%  cedar (area 24)

Treatments still mixed: none

Treated ground that no gauge measures
  treatment  area
  thinning   21 of 21
  gaps       22 of 22

Gauges
  gauge  status  own area  reading for its own area
  alder  new     20        alder
  cedar  new     24        cedar

Patches
  patch  area  treatment  gauge
  p1     20    burn       alder
  p2     21    thinning   (unmeasured)
  p3     22    gaps       (unmeasured)
  p4     24    untreated  cedar
