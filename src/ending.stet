// A puzzle's position, written as a puzzle of its own, without the ranks that have gone.
import ./notation { Mistake, cards_text, move_text }
import ./puzzle { Definition, Puzzle }
import ./ranking { Ranking }

pub fn text(puzzle: Puzzle) -> Text {
  claim fails == puzzle.start.is_over()

  Puzzle { rules, definitions, players, start } = puzzle
  if start.is_over() {
    fail Mistake { message: "{players[1]} has already won, so there's no ending to print" }
  }

  ranking = Ranking.new(rules, start)
  rank_names = ranking.ranks.map(rank => rules.rank_names[rank])
  var lines = "ranks: {ranking.text(rules)}\n"
  for definition in definitions {
    if not names_other_ranks(definition, rank_names) { lines.add(definition_line(definition)) }
  }

  lines.add("hand {players[0]}: {cards_text(rules, start.mover)}\n")
  lines.add("hand {players[1]}: {cards_text(rules, start.waiter)}\n")
  if start.on_table is some(play) { lines.add("table: {move_text(rules, :play(play))}\n") }
  lines
}

// Only a `cards` line names ranks. The numbers in a set or a run are sizes.
fn names_other_ranks(definition: Definition, rank_names: [Text]) -> Bool {
  definition.words[0] == "cards" and not definition.words[1..].all(word => rank_names.has(word))
}

fn definition_line(definition: Definition) -> Text {
  keyword = if definition.overrides { "override" } else { "allow" }
  "{keyword} {definition.name}: {definition.words.join(" ")}\n"
}
