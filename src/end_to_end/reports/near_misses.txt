Treatments: 2 isolated with a control, 0 isolated without one, 1 mixed, 0 unmeasured.
Budget: 13500 of 13500.5 spent.
No plan within the budget does better.

New gauges
  site   cost
  alder  9000
  cedar  4500

Isolated treatments
  treatment       treated area  gauge              share   control
  control burn    20.5 of 20.5  alder (area 20.5)  100.0%  cedar (area 22)
  weed_control_1  18 of 18      fern (area 18)     100.0%  cedar (area 22)

Treatments still mixed
  gauge  its own area
  weir   control_a 10.0%, untreated 90.0%

Treated ground that no gauge measures: none

Gauges
  gauge  status    own area  reading for its own area
  weir   existing  100       weir - alder - cedar - fern
  alder  new       20.5      alder
  cedar  new       22        cedar
  fern   existing  18        fern

Patches
  patch  area  treatment       gauge
  p1     20.5  control burn    alder
  p2     22    untreated       cedar
  p3     18    weed_control_1  fern
  p4     90    untreated       weir
  p5     10    control_a       weir
