// Text that's put together from ready-made pieces, fast enough for a proof of millions of lines.

const block = 32

// Its start is padded to a block, so that a short piece is one copy of a fixed size.
pub type Piece { padded: [u8; block], text: Text }

pub fn Piece.new(take text: Text) -> Piece {
  var padded = [u8(0); block]
  size = min(text.size, block)
  padded[..size].copy_from(text.bytes[..size])
  Piece { padded, text }
}

pub type Sheet { room: List<u8> = [], size: Size = 0 }

pub fn Sheet.new() -> Sheet { Sheet {} }
pub fn Sheet.bytes(self) -> [u8] { @room[..@size] }
pub fn Sheet.clear(edit self) { @size = 0 }

pub inline fn Sheet.add(edit self, piece: Piece) {
  (start, size) = (copy @size, piece.text.size)
  if size > block or start + block > @room.size { return @add_text(piece.text) }
  @room[start..start + block].copy_from(piece.padded)
  @size = start + size
}

pub inline fn Sheet.add_number(edit self, number: Int) {
  require number > 0

  start = copy @size
  if number >= 100_000_000 or start + 8 > @room.size { return @add_text("{number}") }
  digits = eight_digits(u64(number))
  zeros = digits.trailing_zeros() / 8
  @room.store_le64(start, (digits | 0x3030_3030_3030_3030) >> (8 * zeros))
  @size = start + 8 - zeros
}

// Returns a digit in each byte, with the first at the bottom. Each step splits every lane in two,
// and divides by multiplying.
inline fn eight_digits(number: u64) -> u64 {
  fours = (number / 10_000) | ((number % 10_000) << 32)
  hundreds = ((fours * 10_486) >> 20) & 0x7f_0000_007f
  twos = hundreds | ((fours - 100 * hundreds) << 16)
  tens = ((twos * 103) >> 10) & 0x000f_000f_000f_000f
  tens | ((twos - 10 * tens) << 8)
}

fn Sheet.add_text(edit self, text: Str) {
  end = @size + text.size
  if end + block > @room.size { @room.grow_to(end + end / 2 + block, 0) }
  @room[@size..end].copy_from(text.bytes)
  @size = end
}
