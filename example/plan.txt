# Four trays of reagent samples, each with a positive control in A1 and a negative one in H12.
tray P1 96
control P1 A1 1.500 2.500
control P1 H12 0.000 0.200
cutoff P1 1.000
samples P1 A2:H11 1001:1080

tray P2 96
control P2 A1 1.500 2.500
control P2 H12 0.000 0.200
cutoff P2 1.000
samples P2 A2:H11 2001:2080

tray P3 96
control P3 A1 1.500 2.500
control P3 H12 0.000 0.200
cutoff P3 1.000
samples P3 A2:H11 3001:3080

tray P4 96
control P4 A1 1.500 2.500
control P4 H12 0.000 0.200
cutoff P4 0.900 above H12
samples P4 A2:H11 4001:4080

tray Q1 384
transfer P1 into Q1 at A1
transfer P2 into Q1 at A2
transfer P3 into Q1 at B1
transfer P4 into Q1 at B2
