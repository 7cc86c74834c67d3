Treatments: 1 isolated with a control, 0 isolated without one, 1 too uncertain, 0 mixed, 0 unmeasured.
Budget: 0 of 0 new gauges. There is no "cost" column, so each site counts as 1.
No plan within the budget does better.

New gauges: none

Isolated treatments
  treatment  treated area  gauge                     share   control
  burn       10 of 10      a (area 10, error 25.0%)  100.0%  a_top (area 20, error 5.0%)

Too uncertain to use (error over 25%)
  gauge  would measure  error
  b      thinning       25.1%
  c      untreated      95.0%

Treatments still mixed: none

Treated ground that no gauge measures: none

Gauges
  gauge  status    own area   error  reading for its own area
  a      existing  10         25.0%  a - a_top
  a_top  existing  20         5.0%   a_top
  b      existing  10         25.1%  b - b_top
  b_top  existing  20.000001  5.0%   b_top
  c      existing  10         95.0%  c - c_top
  c_top  existing  90         5.0%   c_top

Patches
  patch  area       treatment  gauge
  p1     10         burn       a
  p2     20         untreated  a_top
  p3     10         thinning   b
  p4     20.000001  untreated  b_top
  p5     10         untreated  c
  p6     90         untreated  c_top
