patch,reach,area,treatment
river_flat,mouth,6,salvage
valley,main_weir,30,
north_slope,north_fork,22,thinning
north_bank,north_fork,3,
alder_hill,alder,18,clearcut
alder_bank,alder,2,
cedar_grove,cedar,24,
south_slope,south_fork,14,fertilizer
fern_hill,fern,16,burn
hemlock_hill,hemlock,12,gaps
spring_hollow,spring,5,
