# Thirty-five cards against four. Bob plays two overrides and goes out.
ranks: 0 1 | 2 3 4 5
allow plane: run 2-4 of 3
allow set: set 1-3
allow stairs: run 3-4 of 2
override ends: cards 0 5
allow heap: set 6+
override trump: cards 4
allow straight: run 4

hand Ann: 0 0 0 0 0 0 0 1 1 1 1 1 2 2 2 2 2 2 2 3 3 3 3 3 3 3 4 4 4 4 5 5 5 5 5
hand Bob: 0 0 4 4
