import random
import ./model
import ./rules { Shape }

fn runs_of_three() -> Bonds {
  shapes: List<Shape> = [Shape.new("straight", :run(1, 3), 0)]
  Bonds.new(Rules { rank_names: [], joins: cards.all_ranks, shapes })
}

fn outline_of(bonds: Bonds, hand: Cards) -> Outline { bonds.outline(bonds.mark(hand)) }

// Removes one gap at a time.
fn plain_close_gaps(marked: u64) -> u64 {
  var word = marked
  for rank in reverse 0..16 {
    if cards.count(word, rank) == 0 { word = remove_gap(word, rank) }
  }

  word
}

test "the gaps go all at once as they would one by one" (counts: [u8; 8], gaps: [u8; 8]) {
  held = cards.ranks_with(counts.load_le64(0), 1) & ~gaps.load_le64(0)
  marked = counts.load_le64(0) & whole_digits(held)
  expect close_gaps(marked) == plain_close_gaps(marked)
}

test "gaps are removed, whatever their size" {
  bonds = runs_of_three()
  expect outline_of(bonds, 0x3000_0020_0100) == 0x321 and outline_of(bonds, 0x3021) == 0x321
  expect outline_of(bonds, 0x7000_0000_0000_0000) == 0x7
  expect close_gaps(0x1111_1111_1111_1111) == 0x1111_1111_1111_1111
}

test "a run keeps its links, and its new neighbors get none" {
  expect outline_of(runs_of_three(), 0x10_1110_0100) == 0x1_1991
}

test "an outline has the same sets and runs as its hand" (seed: u64) {
  var rng = random.new(seed)
  invented = model.invent(edit rng)
  bonds = Bonds.new(invented.rules())
  for _ in 0..10 {
    hand = invented.deal(edit rng, 20).mover
    var held = copy hand
    held.dedup()
    outline = close_gaps(model.packed(hand) | bonds.links(model.packed(hand)))
    for index, kind in invented.kinds {
      if not kind.named.is_empty() { continue }
      var starts = List<Int>()
      cards.each_rank(cards.run_starts(outline, outline, kind.copies, kind.length), place => {
        starts.push(held[place])
      })

      expect starts == invented.combinations_in(hand)
        .filter(laid => laid.kind == index)
        .map(laid => laid.ranks[0])
    }
  }
}
