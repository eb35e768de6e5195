// Lists the search's moves by their numbers, in the order that's quickest to find them.
import ./cards { Cards, Ranks }
import ./catalog { Catalog, Climb, Kind, Ladder, legal_by_kinds }
import ./game { MoveId, is_legal, move_of, pass, play_id, play_of }
import ./rules { Play, Rules }

// Replaces `moves` with those that can follow the last one. Returns true if one of them goes out.
pub inline fn list_moves(
  catalog: Catalog,
  hand: Cards,
  last_move: MoveId,
  edit moves: List<MoveId>,
) -> Bool {
  claim if catalog.rules.could_lie(play_of(last_move)) {
    every move: MoveId {
      moves.has(move) == is_legal(catalog.rules, hand, play_of(last_move), move_of(move))
    }
  }

  claim result == moves.any(move => goes_out(catalog.rules, hand, move))

  // After a pass, the player has the lead, and can't pass back.
  claim moves.has(pass) == (last_move != pass)

  moves.clear()
  proof legal_by_kinds(catalog, hand, play_of(last_move))
  last = play_of(last_move) else return add_tiers(edit moves, catalog, catalog.all, 0, hand)
  beaten = catalog.kinds[last.shape]
  replies = catalog.replies(hand, beaten, last.rank)
  by_reply = add_plays(edit moves, catalog.rules, hand, beaten, replies)
  by_override = add_tiers(edit moves, catalog, catalog.overrides, beaten.tier + 1, hand)
  moves.push(pass)
  by_reply | by_override
}

spec fn goes_out(rules: Rules, hand: Cards, move: MoveId) -> Bool {
  play_of(move) is some(play) and rules.laid(play) == hand
}

// Adds the hand's plays whose tier is at least this. Returns true if one of them is the whole hand.
inline fn add_tiers(
  edit moves: List<MoveId>,
  catalog: Catalog,
  ladder: Ladder,
  least: Int,
  hand: Cards,
) -> Bool {
  proved require ladder.has_tiers_from(catalog.rules, min(least, 1))
  claim every move: MoveId {
    moves.has(move)
      == ((old moves).has(move)
        or (play_of(move) is some(play)
          and catalog.can_make(hand, play)
          and catalog.kinds[play.shape].tier >= least))
  }

  claim moves.any(move => goes_out(catalog.rules, hand, move))
    == (result or (old moves).any(move => goes_out(catalog.rules, hand, move)))

  var climb = Climb.new(catalog.joins, hand), is_out = false
  loop {
    invariant every move: MoveId {
      moves.has(move)
        == ((old moves).has(move)
          or (play_of(move) is some(play)
            and catalog.can_make(hand, play)
            and catalog.kinds[play.shape].tier >= least
            and any place in 0..climb.next { ladder.kinds[place].shape == play.shape }))
    }

    spec from = climb.next
    held = ladder.next_held(edit climb)
    prove every skipped in from..(held?.0 else ladder.kinds.size) {
      every play: Play {
        if play.shape == ladder.kinds[skipped].shape { not catalog.can_make(hand, play) }
      }
    } by {
      same_as_catalog(catalog, ladder.kinds[skipped], hand)
    }

    (place, starts) = held else return is_out
    kind = ladder.kinds[place]
    proof same_as_catalog(catalog, kind, hand)

    if kind.tier >= least {
      is_out = add_plays(edit moves, catalog.rules, hand, kind, starts) | is_out
    }
  }
}

// Returns true if one of the plays is the whole hand.
inline fn add_plays(
  edit moves: List<MoveId>,
  rules: ProofOnly<Rules>,
  hand: Cards,
  kind: Kind,
  starts: Ranks,
) -> Bool {
  proved require cards.is_rank_set(starts) and kind.is_from(rules)
  claim every move: MoveId {
    moves.has(move)
      == ((old moves).has(move)
        or (play_of(move) is some(play)
          and play.shape == kind.shape
          and cards.has(starts, play.rank)))
  }

  claim moves.any(move => goes_out(rules, hand, move))
    == (result or (old moves).any(move => goes_out(rules, hand, move)))

  var remaining = starts, is_out = false
  while remaining != 0 {
    invariant cards.is_rank_set(remaining)
    invariant every rank in 0..16 {
      if cards.has(remaining, rank) { cards.has(starts, rank) }
    }

    invariant every move: MoveId {
      moves.has(move)
        == ((old moves).has(move)
          or (play_of(move) is some(play)
            and play.shape == kind.shape
            and cards.has(starts, play.rank)
            and not cards.has(remaining, play.rank)))
    }

    rank = cards.take_lowest(edit remaining)
    moves.push(play_id(kind.shape, rank))
    is_out = is_out | (kind.cards_at(rank) == hand)
  }

  is_out
}

proof fn same_as_catalog(catalog: Catalog, kind: Kind, hand: Cards) {
  require kind.is_from(catalog.rules)
  claim kind.tier == catalog.kinds[kind.shape].tier
  claim every play: Play {
    if play.shape == kind.shape {
      catalog.can_make(hand, play) == kind.is_at(catalog.joins, hand, play.rank)
    }
  }
}
