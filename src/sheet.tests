test "a sheet holds what was added, whatever its length" (parts: List<(Text, u32)>) {
  var sheet = Sheet.new(), plain = ""
  for (text, drawn) in parts {
    (long, number) = (text.repeat(Int(drawn % 9)), Int(drawn) + 1)
    sheet.add(Piece.new(copy long))
    sheet.add_number(number)
    plain.add("{long}{number}")
  }

  expect sheet.bytes() == plain.bytes
}

test "each group of four digits is written in either half of a number" {
  var sheet = Sheet.new()
  for group in 1..=10_000 {
    for number in [group, 10_000 * group - 1, 10_000 * group] {
      sheet.clear()
      sheet.add_number(number)
      expect sheet.bytes() == "{number}".bytes
    }
  }
}
