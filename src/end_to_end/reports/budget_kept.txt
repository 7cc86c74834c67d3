Treatments: 3 isolated with a control, 0 isolated without one, 0 mixed, 1 unmeasured.
Budget: 1 of 5 new gauges. There is no "cost" column, so each site counts as 1.
No plan within the budget does better.

New gauges
  site  cost
  west  1

Isolated treatments
  treatment  treated area  gauge           share   control
  thin       6 of 6        weir (area 6)   100.0%  spring (area 11)
  clearcut   9 of 10.5     east (area 10)  90.0%   spring (area 11)
  burn       12.5 of 12.5  west (area 14)  89.2%   spring (area 11)

Treatments still mixed: none

Treated ground that no gauge measures
  treatment  area
  salvage    3 of 3

Gauges
  gauge   status    own area  reading for its own area
  weir    existing  6         weir - east - west
  east    existing  10        east
  west    new       14        west - spring
  spring  existing  11        spring

Patches
  patch   area  treatment  gauge
  flat    3     salvage    (unmeasured)
  bench   6     thin       weir
  ridge   9     clearcut   east
  buffer  1     untreated  east
  slope   12.5  burn       west
  gap     1.5   clearcut   west
  grove   11    untreated  spring
