Treatments: 1 isolated with a control, 0 isolated without one, 0 mixed, 0 unmeasured.
Budget: 3000 of 9000 spent.
No plan within the budget does better.

New gauges
  site  cost
  fork  3000

Isolated treatments
  treatment  treated area  gauge           share  control
  burn       20 of 20      weir (area 21)  95.2%  west (area 25)

Treatments still mixed: none

Treated ground that no gauge measures: none

Gauges
  gauge  status    own area  reading for its own area
  weir   existing  21        weir - fork
  fork   new       30        fork
  west   existing  25        west

Patches
  patch  area  treatment  gauge
  p1     20    burn       weir
  p2     15    untreated  fork
  p3     15    untreated  fork
  p4     1     untreated  weir
  p5     25    untreated  west
