// How a search orders its moves, and everything that a scout does differently.
//
// The judge's guesses are quick, but they're tuned for full endings. With a few cards against many,
// one bad guess can take minutes to refute, and the chooser's often do better, though not always.
// So there the team adds a scout, which follows the chooser while the members go on as usual.
part of search

// Each member of a team has its own number, from 0.
pub type Role = member(Size) | scout

// Whose guesses decide which move is tried first. The chooser's two orders only differ in ties.
type Guide =
  | judge
  | chooser_promise
  | chooser_order  // This is exactly the order in which the report looks for a win.

// The plans and the judge know too little about a very large hand, so the chooser takes over.
inline fn Role.guide(self, hand: Cards) -> Guide {
  match self {
    :member(_) if cards.total(hand) <= splits.most_cards_tried => :judge
    :member(_) => :chooser_promise
    :scout => :chooser_order
  }
}

// Returns the number that a search signs the board with, so that the members can make way for each
// other. A scout has none, since it's only of use if it keeps to its own order. It still shares
// what it solves.
inline fn Role.signature(self) -> Size? {
  match self {
    :member(number) => number
    :scout => none
  }
}

// Of equally crowded goals, each member prefers its own share. A scout has no share, so it prefers
// that of member 0, which every team has.
inline fn Role.share(self) -> Size {
  match self {
    :member(number) => number
    :scout => 0
  }
}

// Says whether one of the listed moves wins without a search. Only the chooser looks for those.
inline fn Search.has_sure_win(self, guide: Guide, hand: Cards, cause: Size) -> Bool {
  if guide is :judge { return false }
  @chooser.sure_win(@position_at(hand, cause), @moves.map(move => game.move_of(move))) is not none
}

// Makes a choice of each of the top frame's candidates. The highest promise is tried first.
inline fn Search.add_choices(edit self, guide: Guide, hand: Cards, matchup: Matchup) {
  proved require @frames.last() is some(top)
    and every index in top.first_candidate..@candidate_count {
      @candidates[index].is_from(top.position, @splitter.catalog.rules)
    }

  (cause, first, end) = (@top().cause, @top().first_candidate, copy @candidate_count)
  match guide {
    :judge => {
      leads = @candidates[cause].move == pass
      push_choices(edit @choices, @candidates, first, end, each => {
        @judge.promise(leads, matchup, each.move, each.left.hand, each.features, each.has_reply)
      })
    }
    :chooser_promise => {
      position = @position_at(hand, cause)
      opponent = @chooser.tempo.opponent(position.waiter)
      push_choices(edit @choices, @candidates, first, end, each => {
        @chooser.promise(position, game.move_of(each.move), opponent)
      })
    }
    :chooser_order => {
      position = @position_at(hand, cause)
      ordered = @chooser.in_order(position, position.moves(@chooser.rules))
      push_choices(edit @choices, @candidates, first, end, each => {
        -(ordered.find(game.move_of(each.move)) else panic("a candidate isn't a legal move"))
      })
    }
  }
}

inline fn push_choices(
  edit choices: List<Choice>,
  candidates: [Candidate],
  first: Size,
  end: Size,
  promise_of: fn(Candidate) -> Int,
) {
  for index in first..end {
    choices.push(Choice { promise: promise_of(candidates[index]), candidate: index })
  }
}
