import random
import ./model

test "a ladder finds the model's combinations" (seed: u64) {
  var rng = random.new(seed)
  invented = model.invent(edit rng)
  catalog = Catalog.new(invented.rules())
  for _ in 0..10 {
    hand = invented.deal(edit rng, 20).mover
    var found = List<(Int, Cards)>()
    catalog.all.each_held(model.packed(hand), (kind, starts) => {
      cards.each_rank(starts, rank => found.push((kind.shape, kind.cards_at(rank))))
    })

    expect found.sorted()
      == invented.combinations_in(hand).map(laid => (laid.kind, model.packed(laid.ranks)))
  }
}
