reach,flows_into,gauge,cost
main_weir,,existing,
east,main_weir,existing,
west,main_weir,possible,4000
