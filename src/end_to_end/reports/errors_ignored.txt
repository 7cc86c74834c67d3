Treatments: 1 isolated with a control, 0 isolated without one, 0 mixed, 0 unmeasured.
Budget: 4000 of 6000 spent.
No plan within the budget does better.

New gauges
  site   cost
  lower  2000
  upper  2000

Isolated treatments
  treatment  treated area  gauge            share   control
  burn       10 of 26      lower (area 10)  100.0%  west (area 15)

Treatments still mixed: none

Treated ground that no gauge measures: none

Gauges
  gauge  status    own area  reading for its own area
  weir   existing  46        weir - lower - west
  lower  new       10        lower - upper
  upper  new       200       upper
  west   existing  15        west

Patches
  patch       area  treatment  gauge
  valley      30    untreated  weir
  strip       10    burn       lower
  headwaters  200   untreated  upper
  east_hill   16    burn       weir
  west_hill   15    untreated  west
