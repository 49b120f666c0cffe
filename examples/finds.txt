# Trench 2
J1: L i2-3 c [p2] p3-m1
J2: R p1-2 ... m1
J3: L [m1] m2
