// The reasons to ask about a file even if every recipe gives it the same path. Each is a way in
// which the file differs from the examples. This is the code, and doubts_claims.stet is its spec.
part doubts_claims

import ./given { DetailKey }
import ./language { Language }
import ./recipe { Edge, Example, Facts }

// If several apply to a file, the translator is told the first.
pub type Doubt = new_language | new_detail | unlike_examples

// What the examples have in common. It's worked out once, and then serves every file of a plan.
pub type Common {
  // The target language, if every example has the same one.
  sole_language: Language?,
  // The language, script or region that's in every example's target.
  subtags: List<Text>,
  // The details that every example has.
  keys: List<DetailKey>,
  // Where every example's source name has a code for its language.
  coded_edges: List<Edge>,
}

pub fn Common.of(examples: [Example]) -> Common {
  require not examples.is_empty()
  claim result.is_of(examples)

  Common {
    sole_language: sole_language_of(examples),
    subtags: subtags_in_all(examples),
    keys: keys_in_all(examples),
    coded_edges: edges_coded_in_all(examples),
  }
}

pub fn Common.first_doubt(self, facts: Facts) -> Doubt? {
  Doubt.all.first_where(doubt => @raises(doubt, facts))
}

fn Common.raises(self, doubt: Doubt, facts: Facts) -> Bool {
  match doubt {
    // With examples in just one language, a word for it such as "Deutsch" passes for fixed text,
    // and every recipe would agree to put it on a French file. So does a word for a script or a
    // region.
    :new_language => (@sole_language is some(sole) and sole != facts.target_language)
      or not @subtags.all(subtag => language.subtags(facts.target_language).has(subtag))

    // An example that lacks a detail may have its old value as fixed text, such as the last job's
    // order number, and every recipe would agree to put that on this file.
    :new_detail => facts.details.any((key, _) => not @keys.has(key))

    // If every example ends in "_EN", the recipes may all drop a file's last word, whatever it is.
    :unlike_examples => @coded_edges.any(edge => not facts.has_code_at(edge))
  }
}

fn sole_language_of(examples: [Example]) -> Language? {
  require not examples.is_empty()
  claim every tag: Language { (result == tag) == all_are_for(tag, examples) }

  first = examples[0].facts.target_language
  if examples.all(example => example.facts.target_language == first) { first } else { none }
}

fn subtags_in_all(examples: [Example]) -> List<Text> {
  require not examples.is_empty()
  claim every subtag: Text { result.has(subtag) == all_have_subtag(subtag, examples) }

  language.subtags(examples[0].facts.target_language).filter(subtag => {
    examples.all(example => language.subtags(example.facts.target_language).has(subtag))
  })
}

fn keys_in_all(examples: [Example]) -> List<DetailKey> {
  require not examples.is_empty()
  claim every key: DetailKey { result.has(key) == all_have_detail(key, examples) }

  examples[0].facts.details.keys()
    .filter(key => examples.all(example => example.facts.details.has(key)))
}

fn edges_coded_in_all(examples: [Example]) -> List<Edge> {
  claim every edge: Edge { result.has(edge) == all_have_code(edge, examples) }

  Edge.all.filter(edge => examples.all(example => example.facts.has_code_at(edge)))
}
