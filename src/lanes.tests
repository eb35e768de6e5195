test "each move's totals are its own" (bytes: Row) {
  counts = row(lane => bytes[lane] & 7)
  (below, above, most, whole) =
    (total_below(counts), total_above(counts), most_above(counts), total(counts))
  for lane in 0..batch_size * width {
    (start, end) = (lane - lane % width, lane - lane % width + width)
    expect below[lane] == counts[start..lane].sum(count => count)
    expect above[lane] == counts[lane + 1..end].sum(count => count)
    expect most[lane] == (counts[lane + 1..end].max() else 0)
    expect whole[lane] == counts[start..end].sum(count => count)
  }
}

test "the network sorts" (bytes: Tally) { expect sorted(bytes)[..] == bytes.sorted()[..] }

test "each row's least byte is in its place" (rows: [Row; 8]) {
  least = least_of_each(rows)
  for move in 0..batch_size {
    for index in 0..8 {
      expect part(rows[index], move).min() == least[width * move + 2 * index]
    }
  }
}
