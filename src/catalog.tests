import random
import ./model

test "a ladder finds the model's combinations" (seed: u64) {
  var rng = random.new(seed)
  invented = model.invent(edit rng)
  catalog = Catalog.new(invented.rules())
  for _ in 0..10 {
    hand = invented.deal(edit rng, 20).mover
    var found = List<(Int, Cards)>(), climb = Climb.new(catalog.joins, model.packed(hand))
    while catalog.all.next_held(edit climb) is some((place, starts)) {
      kind = catalog.all.kinds[place]
      cards.each_rank(starts, rank => found.push((kind.shape, kind.cards_at(rank))))
    }

    expect found.sorted()
      == invented.combinations_in(hand).map(laid => (laid.kind, model.packed(laid.ranks)))
  }
}

test "moves are listed in the rules' order, whatever order the rules are in" (seed: u64) {
  var rng = random.new(seed), moves = List<Move>()
  var invented = model.invent(edit rng), rules = invented.rules()
  if rng.chance(0.5) {
    var order = List.filled_by(rules.shapes.size, index => index)
    rng.shuffle(edit order)
    invented.kinds = order.map(index => invented.kinds[index])
    rules.shapes = order.map(index => rules.shapes[index])
  }

  catalog = Catalog.new(rules)
  for _ in 0..10 {
    state = invented.deal(edit rng, 20)
    catalog.list_moves(state.position(), edit moves)
    expect moves == invented.next_states(state).map(next => next.last_move())
  }
}
