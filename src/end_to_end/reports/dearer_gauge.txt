Treatments: 1 isolated with a control, 0 isolated without one, 0 too uncertain, 0 mixed, 0 unmeasured.
Budget: 6000 of 6000 spent.
No plan within the budget does better.

New gauges
  site  cost
  east  6000

Isolated treatments
  treatment  treated area  gauge                       share   control
  burn       16 of 26      east (area 16, error 5.0%)  100.0%  west (area 15, error 5.0%)

Too uncertain to use (error over 25%): none

Treatments still mixed: none

Treated ground that no gauge measures: none

Gauges
  gauge  status    own area  error  reading for its own area
  weir   existing  240       6.3%   weir - east - west
  east   new       16        5.0%   east
  west   existing  15        5.0%   west

Patches
  patch       area  treatment  gauge
  valley      30    untreated  weir
  strip       10    burn       weir
  headwaters  200   untreated  weir
  east_hill   16    burn       east
  west_hill   15    untreated  west
