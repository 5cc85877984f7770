// Learns one client's habits from their examples, and names a new file or asks about it.
part habits_proofs

import ./doubts { Common, Doubt }
import ./lattice { Lattice, Puzzle }
import ./paths { FilePath }
import ./recipe { Example, Facts, Piece }

// Real examples take a few hundred steps. Only very repetitive ones come near this.
const max_search_steps = 5_000
const max_choices = 6

// Why the translator is asked about a file.
pub table Reason   | advice: Str {
  no_examples      | "This client has no active example. Add one."
  no_recipe        | "No recipe explains all of the active examples. Retire those that are out of date."
  too_many_recipes | "The examples are too repetitive to search. Add one with more varied names."
  recipes_disagree | "The recipes give different paths. Add this file as an example."
  missing_part     | "A recipe copies a part that this file lacks. Add it as an example, or choose its path."
  new_language     | "Every example is for one other language, script or region. Add this file as an example."
  new_detail       | "The folder has a detail that an example lacks. Give the examples that detail, or take it off the folder."
  unlike_examples  | "Every example's name begins or ends with a code for its language, where this one has none. Check the recipes' path, and choose one by hand."
  invalid_path     | "The recipes give a path that can't be used. Choose this file's path."
  path_taken       | "Another file has this path. Choose a path for one of them, or mend the examples."
}

// `choices` has some of the paths that the recipes give.
pub data Question { reason: Reason, choices: List<FilePath> = [] }

pub type Answer = path(FilePath) | ask(Question)

pub type Habits = learned(Recipes, Common) | unknown(Reason)

// Every recipe that reproduces the examples.
pub type Recipes {
  lattice: Lattice,
  // What the lattice's piece numbers stand for.
  pieces: List<Piece>,
  // These are empty in every example, as the folders are if no source had any. So they may be
  // added to a recipe anywhere, and the lattice leaves them out.
  unseen: List<Piece>,
  pub readonly plainest: List<Piece>,
}

data Candidate { piece: Piece, spelling: List<Text> }

pub fn learn(examples: [Example]) -> Habits {
  claim if result is :learned(recipes, _) { recipe.reproduces(recipes.plainest, examples) }
  claim if result is :learned(recipes, _) { recipes.are_all_for(examples) }
  claim if result is :learned(recipes, _) { recipes.are_only_for(examples) }
  claim if result is :learned(_, common) { common.is_of(examples) }

  // If there are examples and a recipe explains them, only the limit on steps can stop it.
  claim (result is :unknown(:no_examples)) == examples.is_empty()
  claim if result is :unknown(:no_recipe) { not recipe.can_explain(examples) }
  claim result is :learned(_, _) | :unknown(:no_examples | :no_recipe | :too_many_recipes)
  claim if result is :unknown(:too_many_recipes) { lattice.solve failed _ }

  first = examples.first() else return :unknown(:no_examples)
  (candidates, unseen) = shortlist(vocabulary(first), examples)
  puzzle = Puzzle {
    goals: examples.map(example => example.delivery),
    spellings: candidates.map(candidate => candidate.spelling),
  }

  spec asked = puzzle
  solved = lattice.solve(puzzle, max_search_steps) catch lattice.TooManySteps(_) {
    return :unknown(:too_many_recipes)
  }

  pieces = candidates.map(candidate => candidate.piece)
  all = solved else {
    proof none_reproduces(asked, pieces, unseen, examples)
    return :unknown(:no_recipe)
  }

  picked = pick_plainest(all, candidates, first.delivery)
  plainest = picked.map(at => pieces[at])
  proof solution_reproduces(all.puzzle, pieces, examples, picked, plainest)
  :learned(Recipes { lattice: all, pieces, unseen, plainest }, Common.of(examples))
}

// What a recipe for this example could be made of.
fn vocabulary(example: Example) -> List<Piece> {
  claim every piece: Piece {
    if occurs_in(example, piece) { result.has(piece) }
  } by {
    if piece is :fixed(char) { fixed_text_is_in_path(example, char) }
    if piece is :copied(part, casing) { recipe.needs_its_detail(part, casing, example.facts) }
  }

  recipe.copied_pieces(example.facts.details)
    + Set.of(example.delivery.char_list()).map(char => Piece.fixed(char))
}

// Returns the pieces that occur in every delivery path, and apart from them those that are empty
// in every example.
fn shortlist(pieces: [Piece], examples: [Example]) -> (List<Candidate>, List<Piece>) {
  claim every candidate in result.0 { is_spelling(candidate.spelling, candidate.piece, examples) }
  claim every candidate in result.0 { pieces.has(candidate.piece) }
  claim every piece in result.1 { is_always_blank(piece, examples) }
  claim every piece in pieces { is_listed(piece, examples, result.0, result.1) }

  var candidates = List<Candidate>(), unseen = List<Piece>()
  for at, piece in pieces {
    invariant every done in pieces[..at] { is_listed(done, examples, candidates, unseen) }

    spelling = spelling_in(examples, piece) else continue
    if spelling.all(text => text == "") {
      unseen.push(piece)
    } else {
      candidates.push(Candidate { piece, spelling })
    }
  }

  // A piece that explains more is less likely to be a coincidence, so it's shown first.
  candidates.sort_by(candidate => -candidate.spelling.sum(text => text.size))
  (candidates, unseen)
}

// Returns what the piece spells in each example, unless it's no part of some delivery path.
fn spelling_in(examples: [Example], piece: Piece) -> List<Text>? {
  claim match result {
    some(spelling) => is_spelling(spelling, piece, examples)
    none => not every example in examples { occurs_in(example, piece) }
  }

  var spelling = List<Text>()
  for example in examples {
    text = try piece.spell(example.facts)
    if not example.delivery.contains(text) { return none }
    spelling.push(text)
  }

  spelling
}

// Chooses a recipe to show. It avoids ending a copied piece inside a word, which would show
// "delivery" as "{target}livery".
fn pick_plainest(all: Lattice, candidates: [Candidate], first_delivery: Str) -> List<Size> {
  claim all.puzzle.is_solved_by(result) and result.size < 1 << 48

  all.pick((so_far, next) => {
    end = (so_far + [next]).sum(at => candidates[at].spelling[0].size)
    splits_word = first_delivery.bytes.slice(end - 1, end + 1) is some(['a'..='z', 'a'..='z'])
    candidates[next].piece is :fixed(_) or not splits_word
  })
}

// Gives a path only if every surviving recipe gives that same one.
pub fn Habits.name(self, facts: Facts) -> Answer {
  match self {
    :unknown(reason) => :ask(Question { reason })
    :learned(recipes, common) => answer_for(facts, recipes, common)
  }
}

// Take any recipe that reproduces the examples. If a file is given a path without a question, that
// recipe gives it the same path.
pub proof fn every_recipe_agrees(examples: [Example], facts: Facts, rival: List<Piece>) {
  require recipe.reproduces(rival, examples)
  claim if learn(examples) returns learned and learned.name(facts) returns :path(path) {
    any text: Text {
      recipe.spelled(rival, facts) == some(text.bytes) and paths.read(text) == path
    }
  }

  if learn(examples) returns :learned(recipes, _) {
    prove every text: Text {
      if recipes.agree_on(text, facts) { recipe.spelled(rival, facts) == some(text.bytes) }
    } by {
      rival_agrees(recipes, examples, rival, facts, text)
    }
  }
}

// Take any two recipes that reproduce the examples. If they spell different paths for a file,
// that's the reason that's given, whatever else is in doubt.
pub proof fn disagreement_comes_first(
  examples: [Example],
  facts: Facts,
  one: List<Piece>,
  other: List<Piece>,
) {
  require recipe.reproduces(one, examples) and recipe.reproduces(other, examples)
  require recipe.spelled(one, facts) is some(first)
    and recipe.spelled(other, facts) is some(second)
    and first != second
  claim if learn(examples) returns learned and learned.name(facts) returns answer {
    answer is :ask(question)
      and if learned is :unknown(reason) {
        reason is :no_examples | :too_many_recipes
      } else {
        question.reason is :recipes_disagree
      }
  }

  if learn(examples) returns :learned(recipes, _) and recipes.spell_one_text(facts) {
    solution_spells_the_same(recipes, examples, facts, one)
    solution_spells_the_same(recipes, examples, facts, other)
  }
}

// A file gets the path on which all recipes agree, unless NOTES.md has a reason to ask about it.
pub spec fn is_right(answer: Answer, examples: [Example], facts: Facts) -> Bool {
  match answer {
    :path(path) => recipe.all_give(examples, facts, path)
      and every doubt: Doubt { not doubt.applies_to(facts, examples) }
    :ask(question) => match question.reason {
      :no_examples => examples.size == 0
      :no_recipe => not recipe.can_explain(examples)
      :too_many_recipes => if learn(examples) returns learned {
        learned is :unknown(:too_many_recipes)
      }
      :new_language => Doubt.new_language.applies_to(facts, examples)
      :new_detail => Doubt.new_detail.applies_to(facts, examples)
      :unlike_examples => Doubt.unlike_examples.applies_to(facts, examples)
      :recipes_disagree | :missing_part | :invalid_path => every path: FilePath {
        not recipe.all_give(examples, facts, path)
      }
      :path_taken => false
    }
  }
}

pub proof fn every_answer_is_right(examples: [Example], facts: Facts) {
  claim if learn(examples) returns learned and learned.name(facts) returns answer {
    is_right(answer, examples, facts)
  }

  if learn(examples) returns :learned(recipes, common) {
    doubts.first_doubt_is_right(common, examples, facts)
    prove every text: Text {
      recipes.agree_on(text, facts) == recipe.all_spell(examples, facts, text)
    } by {
      solutions_are_the_recipes(recipes, examples, facts, text)
    }
  }
}

fn answer_for(facts: Facts, recipes: Recipes, common: Common) -> Answer {
  claim if result is :path(path) {
    any text: Text { recipes.agree_on(text, facts) and paths.read(text) == path }
  }

  claim match result {
    :path(_) => common.first_doubt(facts) is none
    :ask(question) => match question.reason {
      :new_language | :new_detail | :unlike_examples =>
        common.first_doubt(facts) is some(doubt) and question.reason == reason_for(doubt)
      :recipes_disagree | :missing_part | :invalid_path => every text: Text {
        if recipes.agree_on(text, facts) { paths.read(text) is none }
      }
      else => false
    }
  }

  claim result is :ask(Question { reason: :recipes_disagree, .. }) or recipes.spell_one_text(facts)

  outcomes = recipes.outcomes(facts)
  choices = outcomes.filter_map(outcome => paths.read(try outcome))
  reason: Reason = if outcomes.count(outcome => outcome is not none) > 1 {
    :recipes_disagree
  } else if outcomes.has(none) {
    :missing_part
  } else if common.first_doubt(facts) is some(doubt) {
    reason_for(doubt)
  } else if choices is [path] {
    return :path(path)
  } else {
    :invalid_path
  }

  :ask(Question { reason, choices })
}

table reason_for(doubt: Doubt) -> Reason {
  :new_language    => :new_language
  :new_detail      => :new_detail
  :unlike_examples => :unlike_examples
}

// Returns some of the different texts that the recipes spell, and at least two if they differ.
// There may also be a none, for those that copy a part that the file lacks.
fn Recipes.outcomes(self, facts: Facts) -> List<Text?> {
  claim lattice.is_varied(result)
  claim if result is [some(text)] { @agree_on(text, facts) }
  claim every text: Text {
    if @agree_on(text, facts) { result == [some(text)] }
  }

  claim lattice.has_two_texts(result) or @spell_one_text(facts)

  var outcomes = @lattice.outcomes(@pieces.map(piece => piece.spell(facts)), max_choices)
  spec solved = outcomes
  usual = outcomes.filter_map(outcome => outcome).first() else return outcomes
  for at, piece in @unseen {
    invariant lattice.is_varied(outcomes) and solved.is_prefix_of(outcomes)
    invariant every text: Text {
      if @agree_on(text, facts) { outcomes == [some(text)] }
    }

    invariant if outcomes.size == 1 {
      every done in @unseen[..at] { is_blank(done, facts) }
    }

    invariant lattice.has_two_texts(outcomes)
      or every done in @unseen[..at] { adds_no_text(done, facts) }

    if outcomes.size >= max_choices { break }
    outcomes.push_unique(with_unseen(usual, piece, facts))
  }

  outcomes
}

// The piece could go anywhere, so this shows it where it's likeliest to be wanted.
fn with_unseen(usual: Text, piece: Piece, facts: Facts) -> Text? {
  claim (result == usual) == is_blank(piece, facts)
  claim (result is none) == (piece.text_for(facts) is none)

  text = try piece.spell(facts)
  if piece is :copied(:extension, _) { usual + text } else { text + usual }
}
