Treatments: 1 isolated with a control, 0 isolated without one, 2 too uncertain, 1 mixed, 1 unmeasured.
Budget: 0 of 0 new gauges. There is no "cost" column, so each site counts as 1.
No plan within the budget does better.

New gauges: none

Isolated treatments
  treatment  treated area  gauge                       share   control
  clearcut   60 of 70      east (area 60, error 5.0%)  100.0%  top (area 100, error 5.0%)

Too uncertain to use (error over 50%)
  gauge   would measure  error
  weir    burn           125.0%
  middle  gaps           115.0%
  upper   clearcut       105.0%

Treatments still mixed
  gauge  its own area
  weir   burn 90.0%, thinning 10.0%
  side   gaps 50.0%, untreated 50.0%

Treated ground that no gauge measures
  treatment  area
  salvage    3 of 3

Gauges
  gauge   status    own area  error   reading for its own area
  weir    existing  10        125.0%  weir - middle
  middle  existing  10        115.0%  middle - upper
  upper   existing  10        105.0%  upper - top
  top     existing  100       5.0%    top
  side    existing  10        5.0%    side
  east    existing  60        5.0%    east

Patches
  patch  area  treatment  gauge
  p1     9     burn       weir
  p2     1     thinning   weir
  p3     8     gaps       middle
  p4     2     untreated  middle
  p5     10    clearcut   upper
  p6     100   untreated  top
  p7     5     gaps       side
  p8     5     untreated  side
  p9     60    clearcut   east
  p10    3     salvage    (unmeasured)
