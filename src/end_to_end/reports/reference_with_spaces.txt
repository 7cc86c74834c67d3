Treatments: 1 isolated with a control, 0 isolated without one, 0 mixed, 0 unmeasured.
Budget: 0 of 0 new gauges. There is no "cost" column, so each site counts as 1.
No plan within the budget does better.

New gauges: none

Isolated treatments
  treatment  treated area  gauge                    share   control
  clearcut   15.6 of 15.6  Watershed 2 (area 15.6)  100.0%  Watershed 3 (reference, area 24.4)

Treatments still mixed: none

Treated ground that no gauge measures: none

Gauges
  gauge        status    own area  reading for its own area
  Watershed 2  existing  15.6      Watershed 2
  Watershed 3  existing  24.4      Watershed 3
  Watershed 6  existing  13.2      Watershed 6

Patches
  patch  area  treatment  gauge
  w2     15.6  clearcut   Watershed 2
  w3     24.4  untreated  Watershed 3
  w6     13.2  untreated  Watershed 6
