# Ann has four winning leads, and one is quicker than the rest.
ranks: 3 4 5 6 7 8 9 10 J Q K A | 2
allow single: set 1
allow pair: set 2
allow straight: run 3+
override bomb: set 4

hand Ann: 5 6 7 8 Q
hand Bob: 3 8 2
