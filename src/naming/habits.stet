// Learns one client's habits from their examples, and names a new file or asks about it.
part habits_claims

import ./doubts { Common, Doubt }
import ./lattice
import ./paths { FilePath }
import ./recipe { Example, Facts, Piece }
import ./search { Recipes }

// Why the translator is asked about a file.
pub table Reason   | advice: Str {
  no_examples      | "This client has no active example. Add one."
  no_recipe        | "No recipe explains all of the active examples. Retire those that are out of date."
  too_many_recipes | "The examples are too repetitive to search. Add one with more varied names."
  recipes_disagree | "The recipes give different paths. Add this file as an example."
  missing_part     | "A recipe copies a part that this file lacks. Add it as an example, or choose its path."
  new_language     | "Every example is for one other language, script or region. Add this file as an example."
  new_detail       | "The folder has a detail that an example lacks. Give the examples that detail, or take it off the folder."
  unlike_examples  | "Every example's name begins or ends with a code for its language, where this one has none. Check the recipes' path, and choose one by hand."
  invalid_path     | "The recipes give a path that can't be used. Choose this file's path."
  path_taken       | "Another file has this path. Choose a path for one of them, or mend the examples."
}

// `choices` has some of the paths that the recipes give.
pub data Question { reason: Reason, choices: List<FilePath> = [] }

pub type Answer = path(FilePath) | ask(Question)

pub type Habits = learned(Recipes, Common) | unknown(Reason)

pub fn learn(examples: [Example]) -> Habits {
  claim if result is :learned(recipes, _) { recipe.reproduces(recipes.plainest, examples) }
  claim if result is :learned(recipes, _) { recipes.are_all_for(examples) }
  claim if result is :learned(recipes, _) { recipes.are_only_for(examples) }
  claim if result is :learned(_, common) { common.is_of(examples) }

  // If there are examples and a recipe explains them, only the limit on steps can stop it.
  claim (result is :unknown(:no_examples)) == examples.is_empty()
  claim if result is :unknown(:no_recipe) { not recipe.can_explain(examples) }
  claim result is :learned(_, _) | :unknown(:no_examples | :no_recipe | :too_many_recipes)
  claim if result is :unknown(:too_many_recipes) { lattice.solve failed _ }

  if examples.is_empty() { return :unknown(:no_examples) }
  found = search.find(examples) catch lattice.TooManySteps(_) { return :unknown(:too_many_recipes) }
  recipes = found else return :unknown(:no_recipe)
  :learned(recipes, Common.of(examples))
}

// Gives a path only if every surviving recipe gives that same one.
pub fn Habits.name(self, facts: Facts) -> Answer {
  match self {
    :unknown(reason) => :ask(Question { reason })
    :learned(recipes, common) => answer_for(facts, recipes, common)
  }
}

fn answer_for(facts: Facts, recipes: Recipes, common: Common) -> Answer {
  claim if result is :path(path) {
    any text: Text { recipes.agree_on(text, facts) and paths.read(text) == path }
  }

  claim match result {
    :path(_) => common.first_doubt(facts) is none
    :ask(question) => match question.reason {
      :new_language | :new_detail | :unlike_examples =>
        common.first_doubt(facts) is some(doubt) and question.reason == reason_for(doubt)
      :recipes_disagree | :missing_part | :invalid_path => every text: Text {
        if recipes.agree_on(text, facts) { paths.read(text) is none }
      }
      else => false
    }
  }

  claim result is :ask(Question { reason: :recipes_disagree, .. }) or recipes.spell_one_text(facts)

  outcomes = recipes.outcomes(facts)
  choices = outcomes.filter_map(outcome => paths.read(try outcome))
  reason: Reason = if outcomes.count(outcome => outcome is not none) > 1 {
    :recipes_disagree
  } else if outcomes.has(none) {
    :missing_part
  } else if common.first_doubt(facts) is some(doubt) {
    reason_for(doubt)
  } else if choices is [path] {
    return :path(path)
  } else {
    :invalid_path
  }

  :ask(Question { reason, choices })
}

table reason_for(doubt: Doubt) -> Reason {
  :new_language    => :new_language
  :new_detail      => :new_detail
  :unlike_examples => :unlike_examples
}
