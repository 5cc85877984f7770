// What a right answer is, and that the habits that are learned always give one.
part of habits

// A file gets the path on which all recipes agree, unless NOTES.md has a reason to ask about it.
pub spec fn is_right(answer: Answer, examples: [Example], facts: Facts) -> Bool {
  match answer {
    :path(path) => recipe.all_give(examples, facts, path)
      and every doubt: Doubt { not doubt.applies_to(facts, examples) }
    :ask(question) => match question.reason {
      :no_examples => examples.size == 0
      :no_recipe => not recipe.can_explain(examples)
      :too_many_recipes => if learn(examples) returns learned {
        learned is :unknown(:too_many_recipes)
      }
      :new_language => Doubt.new_language.applies_to(facts, examples)
      :new_detail => Doubt.new_detail.applies_to(facts, examples)
      :unlike_examples => Doubt.unlike_examples.applies_to(facts, examples)
      :recipes_disagree | :missing_part | :invalid_path => every path: FilePath {
        not recipe.all_give(examples, facts, path)
      }
      :path_taken => false
    }
  }
}

pub proof fn every_answer_is_right(examples: [Example], facts: Facts) {
  claim if learn(examples) returns learned and learned.name(facts) returns answer {
    is_right(answer, examples, facts)
  }

  if learn(examples) returns :learned(recipes, common) {
    doubts.first_doubt_is_right(common, examples, facts)
    prove every text: Text {
      recipes.agree_on(text, facts) == recipe.all_spell(examples, facts, text)
    } by {
      search.solutions_are_the_recipes(recipes, examples, facts, text)
    }
  }
}

// Take any two recipes that reproduce the examples. If they spell different paths for a file,
// that's the reason that's given, whatever else is in doubt.
pub proof fn disagreement_comes_first(
  examples: [Example],
  facts: Facts,
  one: List<Piece>,
  other: List<Piece>,
) {
  require recipe.reproduces(one, examples) and recipe.reproduces(other, examples)
  require recipe.spelled(one, facts) is some(first)
    and recipe.spelled(other, facts) is some(second)
    and first != second
  claim if learn(examples) returns learned and learned.name(facts) returns answer {
    answer is :ask(question)
      and if learned is :unknown(reason) {
        reason is :no_examples | :too_many_recipes
      } else {
        question.reason is :recipes_disagree
      }
  }

  if learn(examples) returns :learned(recipes, _) and recipes.spell_one_text(facts) {
    search.solution_spells_the_same(recipes, examples, facts, one)
    search.solution_spells_the_same(recipes, examples, facts, other)
  }
}
