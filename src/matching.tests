import ./cards { Cards, above_each_rank, below_each_rank }

fn pairs(higher: Cards, lower: Cards) -> Int {
  most_pairs(above_each_rank(higher), below_each_rank(lower))
}

// Goes up the ranks, and has each card beat any lower one that's still free.
fn plain_pairs(higher: Cards, lower: Cards) -> Int {
  var free = 0, paired = 0
  for rank in 0..16 {
    taken = min(free, cards.count(higher, rank))
    paired += taken
    free += cards.count(lower, rank) - taken
  }

  paired
}

test "a tie beats nothing, and the fullest hands don't overflow a byte" {
  expect pairs(0x30, 0x30) == 0 and pairs(0x30, 0x02) == 2 and pairs(0, 0x11) == 0
  expect cards.total(0x7777_7777_7777_7777) == 112
  expect pairs(0x7777_7777_7777_7777, 0x7777_7777_7777_7777) == 105
}

test "the count is the plain one's" (higher: [u8; 8], lower: [u8; 8]) {
  a = higher.load_le64(0) & ~cards.all_ranks
  b = lower.load_le64(0) & ~cards.all_ranks
  expect pairs(a, b) == plain_pairs(a, b)
}
