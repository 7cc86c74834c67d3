Treatments: 1 isolated with a control, 0 isolated without one, 0 too uncertain, 0 mixed, 0 unmeasured.
Budget: 5000 of 5000 spent.
No plan within the budget does better.

New gauges
  site   cost
  flume  5000

Isolated treatments
  treatment  treated area  gauge                        share   control
  burn       20 of 20      weir (area 20, error 12.5%)  100.0%  west (area 25, error 7.5%)

Too uncertain to use (error over 12.5%)
  gauge      would measure  error
  old_staff  untreated      20.0%

Treatments still mixed: none

Treated ground that no gauge measures: none

Gauges
  gauge      status    own area  error   reading for its own area
  weir       existing  20        12.5%   weir - flume
  flume      new       0         (none)  flume - old_staff
  old_staff  existing  60        20.0%   old_staff
  west       existing  25        7.5%    west

Patches
  patch       area  treatment  gauge
  hill        20    burn       weir
  headwaters  60    untreated  old_staff
  west_hill   25    untreated  west
