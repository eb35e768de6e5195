// Cards and moves as people write them, such as "pair 9 9".
import ./cards { Cards }
import ./game { Move }
import ./rules { Play, Rules }

// What's wrong with something that a person wrote.
pub data Mistake { message: Text }

pub fn read_cards(rules: Rules, words: [Str]) -> Cards {
  claim if succeeds { cards.is_packed(result) }

  if words.is_empty() { fail Mistake { message: "expected some cards" } }
  var found: Cards = 0
  for word in words {
    rank = rules.rank_names.find_where(name => name == word)
      else fail Mistake { message: "'{word}' isn't a rank" }
    found = cards.with_one_more(found, rank)
      else fail Mistake { message: "more than {cards.max_copies} cards of rank {word}" }
  }

  found
}

// The combination's name can be left out, unless the cards would make more than one.
pub fn read_play(rules: Rules, words: [Str]) -> Play {
  claim if succeeds { rules.could_lie(result) }

  name = if words.first() is some(first) and rules.has_name(first) { some(first) } else { none }
  laid = read_cards(rules, if name is none { words } else { words[1..] })
  var readings = List<Play>()
  for index, shape in rules.shapes {
    invariant every reading in readings { rules.could_lie(reading) }

    if name is some(wanted) and shape.name != wanted { continue }
    play = Play { shape: index, rank: cards.lowest(laid) }
    if cards.has(rules.starts(shape, laid), play.rank) and rules.cards_of(play) == laid {
      readings.push(play)
    }
  }

  if readings.size > 1 {
    choices = readings.map(play => "'{move_text(rules, :play(play))}'").join(" or ")
    fail Mistake { message: "say which you mean: {choices}" }
  }

  readings.first() else fail Mistake { message: "'{words.join(" ")}' isn't an allowed combination" }
}

pub fn read_move(rules: Rules, text: Str) -> Move {
  words = text.words().list()
  if words is ["pass"] { :pass } else { :play(read_play(rules, words)) }
}

pub fn cards_text(rules: Rules, hand: Cards) -> Text {
  var words = List<Str>()
  for rank, name in rules.rank_names { words.grow_by(cards.count(hand, rank), name) }
  words.join(" ")
}

pub fn move_text(rules: Rules, move: Move) -> Text {
  :play(play) = move else return "pass"
  "{rules.shapes[play.shape].name} {cards_text(rules, rules.cards_of(play))}"
}
