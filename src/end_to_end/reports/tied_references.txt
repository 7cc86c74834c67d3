Treatments: 1 isolated with a control, 0 isolated without one, 0 mixed, 0 unmeasured.
Budget: 0 of 0 new gauges. There is no "cost" column, so each site counts as 1.
No plan within the budget does better.

New gauges: none

Isolated treatments
  treatment  treated area  gauge           share   control
  clearcut   12 of 12      fern (area 12)  100.0%  large (reference, area 18)

Treatments still mixed: none

Treated ground that no gauge measures: none

Gauges
  gauge  status    own area  reading for its own area
  fern   existing  12        fern
  large  existing  18        large
  small  existing  8         small
  same   existing  12        same

Patches
  patch  area  treatment  gauge
  f      12    clearcut   fern
  s      8     untreated  small
  l      18    untreated  large
  m      12    untreated  same
