Treatments: 1 isolated with a control, 0 isolated without one, 0 mixed, 0 unmeasured.
Budget: 1 of 1 new gauges. There is no "cost" column, so each site counts as 1.
No plan within the budget does better.

New gauges
  site  cost
  NA    1

Isolated treatments
  treatment  treated area  gauge         share   control
  NA-2       10 of 10      NA (area 10)  100.0%  weir (area 10)

Treatments still mixed: none

Treated ground that no gauge measures: none

Gauges
  gauge  status    own area  reading for its own area
  weir   existing  10        weir - NA
  NA     new       10        NA

Patches
  patch   area  treatment  gauge
  NA      10    NA-2       NA
  valley  10    untreated  weir
