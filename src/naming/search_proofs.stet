// Why the recipes that reproduce some examples are just the solutions of their puzzle.
part of search

spec fn is_spelling(spelling: [Text], piece: Piece, examples: [Example]) -> Bool {
  spelling.size == examples.size
    and every at in 0..examples.size { piece.text_for(examples[at].facts) == some(spelling[at]) }
}

spec fn occurs_in(example: Example, piece: Piece) -> Bool {
  piece.text_for(example.facts) is some(text) and example.delivery.bytes.contains(text.bytes)
}

proof fn fixed_text_is_in_path(example: Example, char: Char) {
  require occurs_in(example, :fixed(char))
  claim utf8_chars(example.delivery).has(Int(char))

  prove every at in 0..=example.delivery.size {
    if appears_at(example.delivery.bytes, utf8_of(Int(char)), at) {
      utf8_chars(example.delivery).has(Int(char))
    }
  } by {
    is_character_at(example.delivery, char, at)
  }
}

// A character's bytes can't appear in the middle of others.
proof fn is_character_at(text: Str, char: Char, at: Int) {
  require appears_at(text.bytes, utf8_of(Int(char)), at)
  claim utf8_chars(text).has(Int(char))

  utf8_chars_cut(text.bytes, at)
}

spec fn is_blank(piece: Piece, facts: Facts) -> Bool {
  piece.text_for(facts) is some(text) and text.size == 0
}

spec fn is_always_blank(piece: Piece, examples: [Example]) -> Bool {
  every example in examples { is_blank(piece, example.facts) }
}

spec fn is_unseen(piece: Piece, examples: [Example], unseen: [Piece]) -> Bool {
  unseen.has(piece) and is_always_blank(piece, examples)
}

spec fn is_listed(
  piece: Piece,
  examples: [Example],
  candidates: [Candidate],
  unseen: [Piece],
) -> Bool {
  if every example in examples { occurs_in(example, piece) } {
    (any candidate in candidates { candidate.piece == piece }) or is_unseen(piece, examples, unseen)
  }
}

spec fn is_puzzle_for(puzzle: Puzzle, pieces: [Piece], examples: [Example]) -> Bool {
  puzzle.goals.size == examples.size
    and puzzle.spellings.size == pieces.size
    and (every at in 0..examples.size { puzzle.goals[at] == examples[at].delivery })
    and every at in 0..pieces.size { is_spelling(puzzle.spellings[at], pieces[at], examples) }
}

// No piece is left out that a recipe for the examples could have.
spec fn has_every_piece(pieces: [Piece], unseen: [Piece], examples: [Example]) -> Bool {
  every piece: Piece {
    if every example in examples { occurs_in(example, piece) } {
      pieces.has(piece) or is_unseen(piece, examples, unseen)
    }
  }
}

pub spec fn Recipes.are_all_for(self, examples: [Example]) -> Bool {
  is_puzzle_for(@lattice.puzzle, @pieces, examples) and has_every_piece(@pieces, @unseen, examples)
}

// Nothing is kept that the examples don't bear out. The plainest has room for one more piece.
pub spec fn Recipes.are_only_for(self, examples: [Example]) -> Bool {
  (every piece in @unseen { is_always_blank(piece, examples) }) and @plainest.size < 1 << 48
}

spec fn texts_for(pieces: [Piece], facts: Facts) -> [Text?] {
  pieces.map(piece => piece.text_for(facts))
}

// Every solution spells the text, and no unseen piece would add to it.
pub spec fn Recipes.agree_on(self, text: Text, facts: Facts) -> Bool {
  (every piece in @unseen { is_blank(piece, facts) }) and every numbers: List<Size> {
    if @lattice.puzzle.is_solved_by(numbers) {
      lattice.spelled(texts_for(@pieces, facts), numbers) == some(text.bytes)
    }
  }
}

spec fn adds_no_text(piece: Piece, facts: Facts) -> Bool {
  piece.text_for(facts) is none or is_blank(piece, facts)
}

// Any solutions that spell a text spell the same one, and no unseen piece would make another of it.
pub spec fn Recipes.spell_one_text(self, facts: Facts) -> Bool {
  every numbers: List<Size> {
    if @spelled_by(numbers, facts) is some(bytes) {
      (every piece in @unseen { adds_no_text(piece, facts) }) and every others: List<Size> {
        if @spelled_by(others, facts) is some(other) { other == bytes }
      }
    }
  }
}

// It's none if the numbers aren't a solution.
spec fn Recipes.spelled_by(self, numbers: [Size], facts: Facts) -> [u8]? {
  if not @lattice.puzzle.is_solved_by(numbers) { return none }
  lattice.spelled(texts_for(@pieces, facts), numbers)
}

// A recipe as a solution: its pieces' numbers, without the unseen ones.
spec fn numbered(rival: [Piece], pieces: List<Piece>) -> [Size] {
  claim result.size <= rival.size and every number in result { number < pieces.size }

  piece = rival.first() else return []
  if pieces.find(piece) is some(number) and number <= 1 << 48 {
    [number] + numbered(rival[1..], pieces)
  } else {
    numbered(rival[1..], pieces)
  }
}

proof fn numbered_spells_the_same(rival: [Piece], pieces: List<Piece>, facts: Facts) {
  require every piece in rival { pieces.has(piece) or is_blank(piece, facts) }
  claim lattice.spelled(texts_for(pieces, facts), numbered(rival, pieces))
    == recipe.spelled(rival, facts)

  if rival.size > 0 { numbered_spells_the_same(rival[1..], pieces, facts) }
}

proof fn goal_is_spelled(
  puzzle: Puzzle,
  pieces: [Piece],
  examples: [Example],
  goal: Int,
  numbers: [Size],
) {
  require is_puzzle_for(puzzle, pieces, examples) and 0 <= goal < examples.size
  require every number in numbers { number < pieces.size }
  claim lattice.spelled(texts_for(pieces, examples[goal].facts), numbers)
    == some(puzzle.spelled_for(goal, numbers))

  if numbers.size > 0 {
    goal_is_spelled(puzzle, pieces, examples, goal, numbers[1..])
  }
}

proof fn picked_spells_the_same(pieces: [Piece], numbers: [Size], picked: [Piece], facts: Facts) {
  require picked.size == numbers.size and every at in 0..numbers.size {
    numbers[at] < pieces.size and picked[at] == pieces[numbers[at]]
  }

  claim recipe.spelled(picked, facts) == lattice.spelled(texts_for(pieces, facts), numbers)

  if numbers.size > 0 {
    picked_spells_the_same(pieces, numbers[1..], picked[1..], facts)
  }
}

proof fn solution_reproduces(
  puzzle: Puzzle,
  pieces: [Piece],
  examples: [Example],
  numbers: [Size],
  picked: [Piece],
) {
  require is_puzzle_for(puzzle, pieces, examples) and puzzle.is_solved_by(numbers)
  require picked.size == numbers.size
    and every at in 0..numbers.size { picked[at] == pieces[numbers[at]] }
  claim recipe.reproduces(picked, examples)

  prove every goal in 0..examples.size {
    recipe.spelled(picked, examples[goal].facts) == some(examples[goal].delivery.bytes)
  } by {
    goal_is_spelled(puzzle, pieces, examples, goal, numbers)
    picked_spells_the_same(pieces, numbers, picked, examples[goal].facts)
  }
}

// Where the piece at `index` begins in what a recipe spells.
spec fn offset(rival: [Piece], facts: Facts, index: Int) -> Int {
  if index <= 0 or rival.size == 0 { return 0 }
  (rival[0].text_for(facts)?.size else 0) + offset(rival[1..], facts, index - 1)
}

proof fn piece_appears(rival: [Piece], facts: Facts, index: Int) {
  require 0 <= index < rival.size and recipe.spelled(rival, facts) is not none
  claim recipe.spelled(rival, facts) is some(whole)
    and rival[index].text_for(facts) is some(text)
    and appears_at(whole, text.bytes, offset(rival, facts, index))

  if index > 0 { piece_appears(rival[1..], facts, index - 1) }
}

proof fn rival_solves(
  puzzle: Puzzle,
  pieces: List<Piece>,
  unseen: [Piece],
  examples: [Example],
  rival: List<Piece>,
) {
  require is_puzzle_for(puzzle, pieces, examples) and has_every_piece(pieces, unseen, examples)
  require recipe.reproduces(rival, examples)
  claim every piece in rival { pieces.has(piece) or is_unseen(piece, examples, unseen) }
  claim puzzle.is_solved_by(numbered(rival, pieces))

  prove every index in 0..rival.size {
    every example in examples { occurs_in(example, rival[index]) }
  } by {
    piece_appears(rival, example.facts, index)
  }

  // So the shortlist dropped none of its pieces.
  prove every piece in rival { pieces.has(piece) or is_unseen(piece, examples, unseen) }

  numbers = numbered(rival, pieces)
  prove every goal in 0..examples.size {
    puzzle.spelled_for(goal, numbers) == puzzle.goals[goal].bytes
  } by {
    goal_is_spelled(puzzle, pieces, examples, goal, numbers)
    numbered_spells_the_same(rival, pieces, examples[goal].facts)
  }
}

proof fn none_reproduces(
  puzzle: Puzzle,
  pieces: List<Piece>,
  unseen: [Piece],
  examples: [Example],
) {
  require is_puzzle_for(puzzle, pieces, examples) and has_every_piece(pieces, unseen, examples)
  require every numbers: List<Size> { not puzzle.is_solved_by(numbers) }
  claim not recipe.can_explain(examples)

  prove every rival: List<Piece> {
    if recipe.reproduces(rival, examples) { false }
  } by {
    rival_solves(puzzle, pieces, unseen, examples, rival)
  }
}

proof fn rival_agrees(
  recipes: Recipes,
  examples: [Example],
  rival: List<Piece>,
  facts: Facts,
  text: Text,
) {
  require recipes.are_all_for(examples) and recipes.agree_on(text, facts)
  require recipe.reproduces(rival, examples)
  claim recipe.spelled(rival, facts) == some(text.bytes)

  // It's one of the solutions, which all spell the text.
  rival_solves(recipes.lattice.puzzle, recipes.pieces, recipes.unseen, examples, rival)
  numbered_spells_the_same(rival, recipes.pieces, facts)
}

// The file has every part that the recipe copies, and so every part that its solution does.
proof fn lacks_no_part(rival: [Piece], pieces: List<Piece>, facts: Facts) {
  require recipe.spelled(rival, facts) is not none
  claim every piece in rival { piece.text_for(facts) is not none }
  claim lattice.spelled(texts_for(pieces, facts), numbered(rival, pieces)) is not none

  if rival.size > 0 { lacks_no_part(rival[1..], pieces, facts) }
}

pub proof fn solution_spells_the_same(
  recipes: Recipes,
  examples: [Example],
  facts: Facts,
  rival: List<Piece>,
) {
  require recipes.are_all_for(examples) and recipes.spell_one_text(facts)
  require recipe.reproduces(rival, examples) and recipe.spelled(rival, facts) is not none
  claim recipes.spelled_by(numbered(rival, recipes.pieces), facts) == recipe.spelled(rival, facts)

  rival_solves(recipes.lattice.puzzle, recipes.pieces, recipes.unseen, examples, rival)
  lacks_no_part(rival, recipes.pieces, facts)

  // Its solution spells a text, so each unseen piece that it has is blank.
  prove recipes.spelled_by(numbered(rival, recipes.pieces), facts) is not none
  numbered_spells_the_same(rival, recipes.pieces, facts)
}

// A solution is a recipe, so it spells what they all do.
proof fn solution_agrees(
  recipes: Recipes,
  examples: [Example],
  facts: Facts,
  text: Text,
  numbers: List<Size>,
) {
  require recipes.are_all_for(examples) and recipe.all_spell(examples, facts, text)
  require recipes.lattice.puzzle.is_solved_by(numbers)
  claim lattice.spelled(texts_for(recipes.pieces, facts), numbers) == some(text.bytes)

  picked = numbers.map(number => recipes.pieces[number])
  solution_reproduces(recipes.lattice.puzzle, recipes.pieces, examples, numbers, picked)
  picked_spells_the_same(recipes.pieces, numbers, picked, facts)
}

// With an unseen piece before it, the plainest still reproduces the examples.
proof fn unseen_adds_nothing(
  plainest: List<Piece>,
  piece: Piece,
  examples: [Example],
  facts: Facts,
  text: Text,
) {
  require recipe.reproduces(plainest, examples) and plainest.size < 1 << 48
  require is_always_blank(piece, examples) and recipe.all_spell(examples, facts, text)
  claim is_blank(piece, facts)

  longer = [piece] + plainest
  prove longer[1..] == plainest
}

pub proof fn solutions_are_the_recipes(
  recipes: Recipes,
  examples: [Example],
  facts: Facts,
  text: Text,
) {
  require recipes.are_all_for(examples) and recipes.are_only_for(examples)
  require recipe.reproduces(recipes.plainest, examples)
  claim recipes.agree_on(text, facts) == recipe.all_spell(examples, facts, text)

  if recipes.agree_on(text, facts) {
    prove every rival: List<Piece> {
      if recipe.reproduces(rival, examples) { recipe.spelled(rival, facts) == some(text.bytes) }
    } by {
      rival_agrees(recipes, examples, rival, facts, text)
    }
  } else if recipe.all_spell(examples, facts, text) {
    prove every piece in recipes.unseen { is_blank(piece, facts) } by {
      unseen_adds_nothing(recipes.plainest, piece, examples, facts, text)
    }

    prove every numbers: List<Size> {
      if recipes.lattice.puzzle.is_solved_by(numbers) {
        lattice.spelled(texts_for(recipes.pieces, facts), numbers) == some(text.bytes)
      }
    } by {
      solution_agrees(recipes, examples, facts, text, numbers)
    }
  }
}
