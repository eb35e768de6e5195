// In hexadecimal, each digit of a hand is the count of one rank, with the lowest on the right.

test "a rank that's short doesn't borrow from the next" {
  expect holds(0x21, 0x11) and holds(0x7000_0000_0000_0007, 0x7000_0000_0000_0007)
  expect not holds(0x70, 0x01) and not holds(0x0777_7777_7777_7777, one_card(15))
  expect without(0x21, 0x11) == 0x10
}

test "a run needs enough cards of each rank" {
  expect run_starts(0x1221, all_ranks, 1, 3) == 0x0088
  expect run_starts(0x1221, all_ranks, 2, 2) == 0x0080
  expect run_starts(0x1021, all_ranks, 1, 3) == 0
}

test "a run stops at a break, and doesn't wrap around" {
  expect run_starts(0x1111, 0x8808, 1, 2) == 0x0808
  expect run_starts(0x1000_0000_0000_0001, all_ranks, 1, 2) == 0
  expect run_starts(0x7777_7777_7777_7777, all_ranks, 7, 16) == one_rank(0)
}

test "a lone card is more clutter than a set of any size" {
  expect clutter(0) == 0 and clutter(0x100) == 3 and clutter(0x20) == 2 and clutter(0x7) == 2
  expect clutter(0x1111_1111_1111_1111) == 48
}
