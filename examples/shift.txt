# Two planners work offline while the mill keeps rolling.
limits widen 50 narrow 200

slab S1 1500
slab S2 1480
slab S3 1450
slab S4 1400
slab S5 1380
slab S6 1300
slab S7 1250
slab S8 1200

planner ann
planner bob

offline ann
offline bob
ann: put S3 before S2   # The mill is about to start S2.
ann: batch S4 S5 S6
ann: put S8 before S7
bob: cancel S1          # And S1.
bob: cancel S5
bob: put S7 before S4
bob: put S7 before S8   # This contradicts ann.

mill: start 2
crash bob
crash mill
wait 2
restart mill
online ann
wait 5
mill: start
