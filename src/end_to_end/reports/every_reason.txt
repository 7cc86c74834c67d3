Treatments: 1 isolated with a control, 1 isolated without one, 0 too uncertain, 0 mixed, 0 unmeasured.
Budget: 0 of 0 new gauges. There is no "cost" column, so each site counts as 1.
No plan within the budget does better.

New gauges: none

Isolated treatments
  treatment  treated area  gauge                        share   control
  burn       20 of 20.1    alder (area 20, error 5.0%)  100.0%  cedar (area 24, error 5.0%)
  gaps       4 of 4        fern (area 4, error 5.0%)    100.0%  (none)

References passed over
  treatment  gauge  reference  reason
  burn       alder  big        not similar in size
  burn       alder  old        error over the limit
  burn       alder  road       treated ground
  burn       alder  dry        no own area
  gaps       fern   big        not similar in size
  gaps       fern   old        error over the limit
  gaps       fern   road       treated ground
  gaps       fern   dry        no own area

Too uncertain to use (error over 25%)
  gauge  would measure  error
  old    untreated      40.0%

Treatments still mixed: none

Treated ground that no gauge measures: none

Gauges
  gauge  status    own area  error   reading for its own area
  alder  existing  20        5.0%    alder
  fern   existing  4         5.0%    fern
  big    existing  90        5.0%    big
  old    existing  100       40.0%   old
  road   existing  20        40.0%   road
  dry    existing  0         (none)  dry
  cedar  existing  24        5.0%    cedar

Patches
  patch  area  treatment  gauge
  p1     20    burn       alder
  p2     4     gaps       fern
  p3     90    untreated  big
  p4     100   untreated  old
  p5     19.9  untreated  road
  p6     0.1   burn       road
  p7     24    untreated  cedar
