Treatments: 0 isolated with a control, 2 isolated without one, 0 mixed, 0 unmeasured.
Budget: 1000 of 1000 spent.
No plan within the budget does better.

New gauges
  site  cost
  a     500
  b     500

Isolated treatments
  treatment  treated area  gauge         share   control
  burn       0.1 of 100.1  a (area 0.1)  100.0%  (none)
  thinning   0.1 of 100.1  b (area 0.1)  100.0%  (none)

Treatments still mixed
  gauge  its own area
  weir   burn 50.0% (isolated), thinning 50.0% (isolated)

Treated ground that no gauge measures: none

Gauges
  gauge  status    own area  reading for its own area
  weir   existing  200       weir - a - b
  a      new       0.1       a
  b      new       0.1       b

Patches
  patch  area  treatment  gauge
  p1     0.1   burn       a
  p2     0.1   thinning   b
  p3     100   burn       weir
  p4     100   thinning   weir
