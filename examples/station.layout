# The status block of one pump-turbine at a pumped storage station.
block 64

participant governor width 4
participant gauge    read 4 write 2
participant relay    width 1

field speed       at 0  size 4 writer governor readers gauge
field mode        at 4  size 1 writer governor
field tripped     at 5  size 1 writer relay               # 1 after a trip
field upper_level at 8  size 2 writer gauge readers governor
field lower_level at 10 size 2 writer gauge readers governor
field gate        at 15 size 2 writer governor readers gauge

group head fields upper_level lower_level
