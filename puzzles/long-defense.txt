# Twelve cards each, with many ranks and few combinations, so that --best has much to search.
ranks: 3 4 5 6 7 8 9 10 J Q K A | 2 | joker Joker
allow single: set 1
allow pair: set 2
allow triple: set 3
allow straight: run 5+
allow stairs: run 3+ of 2
allow plane: run 2+ of 3
override bomb: set 4
override rocket: cards joker Joker

hand Ann: 4 6 7 8 10 10 J J Q K K 2
hand Bob: 3 4 5 6 9 9 Q Q K A 2 Joker
