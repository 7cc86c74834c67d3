Treatments: 1 isolated with a control, 0 isolated without one, 0 too uncertain, 0 mixed, 0 unmeasured.
Budget: 4000 of 5000 spent.
No plan within the budget does better.

New gauges
  site  cost
  west  4000

Isolated treatments
  treatment  treated area  gauge                       share   control
  burn       20 of 20      west (area 20, error 4.0%)  100.0%  east (reference, area 26, error 4.0%)

Too uncertain to use (error over 25%): none

Treatments still mixed: none

Treated ground that no gauge measures: none

Gauges
  gauge      status    own area  error  reading for its own area
  main_weir  existing  21        21.6%  main_weir - east - west
  east       existing  26        4.0%   east
  west       new       20        4.0%   west

Patches
  patch      area  treatment  gauge
  valley     21    untreated  main_weir
  east_hill  26    untreated  east
  west_hill  20    burn       west
