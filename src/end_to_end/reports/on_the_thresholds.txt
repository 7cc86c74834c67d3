Treatments: 1 isolated with a control, 1 isolated without one, 1 mixed, 0 unmeasured.
Budget: 0 of 0 spent.
No plan within the budget does better.

New gauges: none

Isolated treatments
  treatment  treated area      gauge               share   control
  burn       18 of 18          alder (area 20)     90.0%   cedar (area 30)
  gaps       19.999 of 19.999  fern (area 19.999)  100.0%  (none)

Treatments still mixed
  gauge  its own area
  birch  thinning 89.9%, untreated 10.0%

Treated ground that no gauge measures: none

Gauges
  gauge  status    own area  reading for its own area
  alder  existing  20        alder
  birch  existing  20        birch
  cedar  existing  30        cedar
  fern   existing  19.999    fern

Patches
  patch  area    treatment  gauge
  p1     18      burn       alder
  p2     2       untreated  alder
  p3     17.999  thinning   birch
  p4     2.001   untreated  birch
  p5     30      untreated  cedar
  p6     19.999  gaps       fern
