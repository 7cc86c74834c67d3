Treatments: 1 isolated with a control, 0 isolated without one, 0 too uncertain, 0 mixed, 0 unmeasured.
Budget: 4000 of 4000 spent.
No plan within the budget does better.

New gauges
  site  cost
  far   4000

Isolated treatments
  treatment  treated area  gauge                        share  control
  burn       10 of 10      weir (area 12, error 13.8%)  83.3%  far (area 15, error 2.0%)

Too uncertain to use (error over 25%): none

Treatments still mixed: none

Treated ground that no gauge measures: none

Gauges
  gauge  status    own area  error  reading for its own area
  weir   existing  12        13.8%  weir - far
  far    new       15        2.0%   far

Patches
  patch       area  treatment  gauge
  hill        10    burn       weir
  bank        2     untreated  weir
  headwaters  15    untreated  far
