tray P1 96
control P1 A1 1.500 2.500
control P1 H12 0.000 0.200
cutoff P1 1.000
samples P1 A2:A4 101:103
sample P1 A5 103

tray P2 96
control P2 B1 1.500 2.500
control P2 G12 0.000 0.200
cutoff P2 0.900 above G12
sample P2 A2 104

tray Q1 384
transfer P1 into Q1 at A1
transfer P2 into Q1 at A2
