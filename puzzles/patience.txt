# Ann has one winning lead, and must then let a high card go by.
ranks: 3 4 5 6 7 8 9 10 J Q K A | 2
allow single: set 1
allow pair: set 2
allow straight: run 3+
override bomb: set 4

hand Ann: 4 5 6 8 9 9 9 2
hand Bob: 5 8 9 10 Q A
