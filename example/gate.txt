# An invented gate. Heads, openings and the trunnion height are measured up from the sill.
name = Example Dam, gate 2
sill elevation = 212.400 m
width = 9.000 m
radius = 10.000 m
trunnion height = 6.000 m

heads = 0.000 m to 8.000 m step 0.500 m
openings = 0.000 m, 0.250 m, 0.500 m, 1.000 m to 5.000 m step 1.000 m
