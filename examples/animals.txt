# Each line has a name, a dental formula, and the teeth whose numbers are known.
dog: 3.1.4.2/3.1.4.3
cat: 3.1.3.1/3.1.2.1 P2-4 p3-4
red deer: 0.1.3.3/3.1.3.3 P2-4 p2-4
beaver: 1.0.1.3/1.0.1.3 P4 p4
