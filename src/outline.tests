import random
import ./model
import ./rules { Shape }

fn runs_of_three() -> Bonds {
  shapes: List<Shape> = [Shape.new("straight", :run(1, 3), 0)]
  Bonds.new(Rules { rank_names: [], joins: cards.all_ranks, shapes })
}

test "gaps are removed, whatever their size" {
  bonds = runs_of_three()
  expect bonds.outline(0x3000_0020_0100) == 0x321 and bonds.outline(0x3021) == 0x321
  expect bonds.outline(0x7000_0000_0000_0000) == 0x7
  expect close_gaps(0x1111_1111_1111_1111) == 0x1111_1111_1111_1111
}

test "a run keeps its links, and its new neighbors get none" {
  expect runs_of_three().outline(0x10_1110_0100) == 0x1_1991
}

test "an outline has the same sets and runs as its hand" (seed: u64) {
  var rng = random.new(seed)
  invented = model.invent(edit rng)
  bonds = Bonds.new(invented.rules())
  for _ in 0..10 {
    hand = invented.deal(edit rng, 20).mover
    var held = copy hand
    held.dedup()
    outline = bonds.outline(model.packed(hand))
    for index, kind in invented.kinds {
      if not kind.named.is_empty() { continue }
      var starts = List<Int>()
      cards.each_rank(cards.run_starts(outline, outline, kind.copies, kind.length), place => {
        starts.push(held[place])
      })

      expect starts == invented.combinations_in(hand)
        .filter(laid => laid.kind == index)
        .map(laid => laid.ranks[0])
    }
  }
}
