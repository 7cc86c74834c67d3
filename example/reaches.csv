reach,flows_into,gauge,cost
mouth,,,
main_weir,mouth,existing,
north_fork,main_weir,possible,9000
alder,north_fork,possible,4000
cedar,north_fork,possible,4500
south_fork,main_weir,possible,8000
fern,south_fork,possible,3500
hemlock,south_fork,,
spring,main_weir,possible,3000
