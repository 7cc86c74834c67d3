Treatments: 2 isolated with a control, 0 isolated without one, 0 mixed, 0 unmeasured.
Budget: 0 of 0 new gauges. There is no "cost" column, so each site counts as 1.
No plan within the budget does better.

New gauges: none

Isolated treatments
  treatment  treated area  gauge              share   control
  burn       12.5 of 12.5  weir (area 12.5)   100.0%  east - upper (area 14)
  Burn       9 of 9        6" flume (area 9)  100.0%  east - upper (area 14)

Treatments still mixed: none

Treated ground that no gauge measures: none

Gauges
  gauge         status    own area  reading for its own area
  weir          existing  12.5      weir - "east - upper" - "6"" flume" - W-3
  east - upper  existing  14        "east - upper"
  6" flume      existing  9         "6"" flume"
  W-3           existing  30        W-3

Patches
  patch  area  treatment  gauge
  a      12.5  burn       weir
  b      14    untreated  east - upper
  c      9     Burn       6" flume
  d      30    untreated  W-3
