patch,reach,area,treatment
valley,main_weir,21,
east_hill,east,26,
west_hill,west,20,burn
