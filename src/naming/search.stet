// Finds every recipe that reproduces some examples, and what those recipes spell for a new file.
part search_proofs

import ./lattice { Lattice, Puzzle }
import ./recipe { Example, Facts, Piece }

// Real examples take a few hundred steps. Only very repetitive ones come near this.
const max_search_steps = 5_000

// So a question offers no more choices than this.
const max_outcomes = 6

// Every recipe that reproduces the examples.
pub type Recipes {
  lattice: Lattice,
  // What the lattice's piece numbers stand for.
  pieces: List<Piece>,
  // These are empty in every example, as the folders are if no source had any. So they may be
  // added to a recipe anywhere, and the lattice leaves them out.
  unseen: List<Piece>,
  pub readonly plainest: List<Piece>,
}

data Candidate { piece: Piece, spelling: List<Text> }

// Returns none if no recipe reproduces them, and fails if they're too repetitive to search.
pub fn find(examples: [Example]) -> Recipes? {
  require not examples.is_empty()
  claim if succeeds {
    match result {
      some(recipes) => recipe.reproduces(recipes.plainest, examples)
        and recipes.are_all_for(examples)
        and recipes.are_only_for(examples)
      none => not recipe.can_explain(examples)
    }
  }

  claim if fails { lattice.solve failed _ }

  first = examples[0]
  (candidates, unseen) = shortlist(vocabulary(first), examples)
  puzzle = Puzzle {
    goals: examples.map(example => example.delivery),
    spellings: candidates.map(candidate => candidate.spelling),
  }

  spec asked = puzzle
  pieces = candidates.map(candidate => candidate.piece)
  all = lattice.solve(puzzle, max_search_steps) else {
    proof none_reproduces(asked, pieces, unseen, examples)
    return none
  }

  picked = pick_plainest(all, candidates, first.delivery)
  plainest = picked.map(at => pieces[at])
  proof solution_reproduces(all.puzzle, pieces, examples, picked, plainest)
  Recipes { lattice: all, pieces, unseen, plainest }
}

// What a recipe for this example could be made of.
fn vocabulary(example: Example) -> List<Piece> {
  claim every piece: Piece {
    if occurs_in(example, piece) { result.has(piece) }
  } by {
    if piece is :fixed(char) { fixed_text_is_in_path(example, char) }
    if piece is :copied(part, casing) { recipe.needs_its_detail(part, casing, example.facts) }
  }

  recipe.copied_pieces(example.facts.details)
    + Set.of(example.delivery.char_list()).map(char => Piece.fixed(char))
}

// Returns the pieces that occur in every delivery path, and apart from them those that are empty
// in every example.
fn shortlist(pieces: [Piece], examples: [Example]) -> (List<Candidate>, List<Piece>) {
  claim every candidate in result.0 { is_spelling(candidate.spelling, candidate.piece, examples) }
  claim every candidate in result.0 { pieces.has(candidate.piece) }
  claim every piece in result.1 { is_always_blank(piece, examples) }
  claim every piece in pieces { is_listed(piece, examples, result.0, result.1) }

  var candidates = List<Candidate>(), unseen = List<Piece>()
  for at, piece in pieces {
    invariant every done in pieces[..at] { is_listed(done, examples, candidates, unseen) }

    spelling = spelling_in(examples, piece) else continue
    if spelling.all(text => text == "") {
      unseen.push(piece)
    } else {
      candidates.push(Candidate { piece, spelling })
    }
  }

  // A piece that explains more is less likely to be a coincidence, so it's shown first.
  candidates.sort_by(candidate => -candidate.spelling.sum(text => text.size))
  (candidates, unseen)
}

// Returns what the piece spells in each example, unless it's no part of some delivery path.
fn spelling_in(examples: [Example], piece: Piece) -> List<Text>? {
  claim match result {
    some(spelling) => is_spelling(spelling, piece, examples)
    none => not every example in examples { occurs_in(example, piece) }
  }

  var spelling = List<Text>()
  for example in examples {
    text = try piece.spell(example.facts)
    if not example.delivery.contains(text) { return none }
    spelling.push(text)
  }

  spelling
}

// Chooses a recipe to show. It avoids ending a copied piece inside a word, which would show
// "delivery" as "{target}livery".
fn pick_plainest(all: Lattice, candidates: [Candidate], first_delivery: Str) -> List<Size> {
  claim all.puzzle.is_solved_by(result) and result.size < 1 << 48

  all.pick((so_far, next) => {
    end = (so_far + [next]).sum(at => candidates[at].spelling[0].size)
    splits_word = first_delivery.bytes.slice(end - 1, end + 1) is some(['a'..='z', 'a'..='z'])
    candidates[next].piece is :fixed(_) or not splits_word
  })
}

// Returns some of the different texts that the recipes spell, and at least two if they differ.
// There may also be a none, for those that copy a part that the file lacks.
pub fn Recipes.outcomes(self, facts: Facts) -> List<Text?> {
  claim lattice.is_varied(result)
  claim if result is [some(text)] { @agree_on(text, facts) }
  claim every text: Text {
    if @agree_on(text, facts) { result == [some(text)] }
  }

  claim lattice.has_two_texts(result) or @spell_one_text(facts)

  var outcomes = @lattice.outcomes(@pieces.map(piece => piece.spell(facts)), max_outcomes)
  spec solved = outcomes
  usual = outcomes.filter_map(outcome => outcome).first() else return outcomes
  for at, piece in @unseen {
    invariant lattice.is_varied(outcomes) and solved.is_prefix_of(outcomes)
    invariant every text: Text {
      if @agree_on(text, facts) { outcomes == [some(text)] }
    }

    invariant if outcomes.size == 1 {
      every done in @unseen[..at] { is_blank(done, facts) }
    }

    invariant lattice.has_two_texts(outcomes)
      or every done in @unseen[..at] { adds_no_text(done, facts) }

    if outcomes.size >= max_outcomes { break }
    outcomes.push_unique(with_unseen(usual, piece, facts))
  }

  outcomes
}

// The piece could go anywhere, so this shows it where it's likeliest to be wanted.
fn with_unseen(usual: Text, piece: Piece, facts: Facts) -> Text? {
  claim (result == usual) == is_blank(piece, facts)
  claim (result is none) == (piece.text_for(facts) is none)

  text = try piece.spell(facts)
  if piece is :copied(:extension, _) { usual + text } else { text + usual }
}
