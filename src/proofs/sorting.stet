// Why the network sorts. For any number, it moves the bytes that reach that number as it would move
// the ones of a mask, and there are few enough masks to try them all.
part of lanes

type Place = Int where 0 <= it < 16

spec fn partner(place: Place, bits: Place) -> Place {
  opaque

  claim result == (place ^ bits) & 15

  (place ^ bits) & 15
}

proof fn partners_pair_up(bits: Place) {
  require bits > 0
  claim every place in 0..16 {
    (place ^ bits) & 15 == place ^ bits
      and 0 <= place ^ bits < 16
      and place ^ bits != place
      and (place ^ bits) ^ bits == place
  } by bits
}

spec fn ordered_byte(bytes: Tally, bits: Place, place: Place) -> u8 {
  (own, other) = (bytes[place], bytes[partner(place, bits)])
  if place < partner(place, bits) { min(own, other) } else { max(own, other) }
}

proof fn ordering_keeps_bytes(ordered: Tally, bytes: Tally, bits: Place) {
  require bits > 0, every place in 0..16 { ordered[place] == ordered_byte(bytes, bits, place) }
  claim has_same_bytes(ordered, bytes)

  partners_pair_up(bits)
}

spec fn is_set(mask: u16, place: Place) -> Bool { (mask >> place) & 1 == 1 }

// Returns a bit for each byte that's at least this.
spec fn reaching(bytes: Tally, least: u8) -> u16 {
  opaque

  claim every place in 0..16 { is_set(result, place) == (bytes[place] >= least) }

  var mask: u16 = 0
  for place in 0..16 {
    invariant every each in 0..16 {
      is_set(mask, each) == (each < place and bytes[each] >= least)
    }

    proof setting_a_bit(mask, place)
    if bytes[place] >= least { mask |= u16(1) << place }
  }

  mask
}

proof fn setting_a_bit(mask: u16, place: Place) {
  claim every each in 0..16 {
    is_set(mask | (u16(1) << place), each) == (is_set(mask, each) or each == place)
  } by bits
}

// What `order` does to a mask.
spec fn order_bits(mask: u16, bits: Place) -> u16 {
  opaque

  in_fours = swapped(swapped(mask, bits, 1, 0x5555), bits, 2, 0x3333)
  partners = swapped(swapped(in_fours, bits, 4, 0x0f0f), bits, 8, 0x00ff)
  firsts: u16 = if bits >= 8 {
    0x00ff
  } else if bits >= 4 {
    0x0f0f
  } else if bits >= 2 {
    0x3333
  } else {
    0x5555
  }

  (mask & partners & firsts) | ((mask | partners) & ~firsts)
}

// Swaps the bits that are this far apart, if `bits` has that distance.
spec fn swapped(mask: u16, bits: Place, distance: Place, firsts: u16) -> u16 {
  if bits & distance == 0 {
    mask
  } else {
    ((mask & firsts) <<% distance) | ((mask >> distance) & firsts)
  }
}

proof fn bits_of_order(mask: u16, bits: Place, place: Place) {
  require bits > 0

  spec other = (place ^ bits) & 15
  claim is_set(order_bits(mask, bits), place)
    == if place < other {
      is_set(mask, place) and is_set(mask, other)
    } else {
      is_set(mask, place) or is_set(mask, other)
    } by bits
}

proof fn same_masks(a: u16, b: u16) {
  require every place in 0..16 { is_set(a, place) == is_set(b, place) }
  claim a == b by bits
}

proof fn ordering_bits(ordered: Tally, bytes: Tally, bits: Place, least: u8) {
  require bits > 0, every place in 0..16 { ordered[place] == ordered_byte(bytes, bits, place) }
  claim reaching(ordered, least) == order_bits(reaching(bytes, least), bits)

  prove every place in 0..16 {
    is_set(reaching(ordered, least), place)
      == is_set(order_bits(reaching(bytes, least), bits), place)
  } by {
    bits_of_order(reaching(bytes, least), bits, place)
  }

  same_masks(reaching(ordered, least), order_bits(reaching(bytes, least), bits))
}

spec fn sorted_bits(mask: u16) -> u16 {
  fours = order_bits(order_bits(order_bits(mask, 1), 3), 1)
  eights = order_bits(order_bits(order_bits(fours, 7), 2), 1)
  order_bits(order_bits(order_bits(order_bits(eights, 15), 4), 2), 1)
}

proof fn network_sorts(mask: u16, place: Place, later: Place) {
  require place < later
  claim if is_set(sorted_bits(mask), place) { is_set(sorted_bits(mask), later) } by bits
}

proof fn masks_decide(whole: Tally, bytes: Tally) {
  require every least: u8 {
    reaching(whole, least) == sorted_bits(reaching(bytes, least))
  }

  claim every later in 0..16 {
    every place in 0..later { whole[place] <= whole[later] }
  } by {
    network_sorts(reaching(bytes, whole[place]), place, later)
    prove is_set(reaching(whole, whole[place]), place)
    prove is_set(reaching(whole, whole[place]), later)
  }
}
