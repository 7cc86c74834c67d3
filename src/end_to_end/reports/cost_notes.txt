Treatments: 1 isolated with a control, 0 isolated without one, 0 mixed, 0 unmeasured.
Budget: 1 of 3 spent.
No plan within the budget does better.

New gauges
  site   cost
  alder  1

Isolated treatments
  treatment  treated area  gauge            share   control
  burn       10 of 10      alder (area 10)  100.0%  weir (area 12)

Treatments still mixed: none

Treated ground that no gauge measures: none

Gauges
  gauge  status    own area  reading for its own area
  weir   existing  12        weir - alder
  alder  new       10        alder

Patches
  patch   area  treatment  gauge
  hill    10    burn       alder
  valley  12    untreated  weir
