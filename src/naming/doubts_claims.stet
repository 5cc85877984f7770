// What each doubt means, in terms of the examples themselves, and that the code finds just those.
part of doubts

pub spec fn Doubt.applies_to(self, facts: Facts, examples: [Example]) -> Bool {
  match self {
    // All of the examples are for one other tag, or share a language, script or region that the
    // file's target lacks.
    :new_language => (any tag: Language {
      all_are_for(tag, examples) and tag != facts.target_language
    })
      or any subtag: Text {
        all_have_subtag(subtag, examples) and not language.has_subtag(facts.target_language, subtag)
      }

    // Some example lacks one of the file's details.
    :new_detail => any key: DetailKey {
      facts.details.has(key) and not all_have_detail(key, examples)
    }

    // Every example's source name begins with a code for its language and the file's doesn't, or
    // likewise ends with one.
    :unlike_examples => any edge: Edge {
      all_have_code(edge, examples) and not facts.is_coded_at(edge)
    }
  }
}

spec fn all_are_for(tag: Language, examples: [Example]) -> Bool {
  every example in examples { example.facts.target_language == tag }
}

spec fn all_have_subtag(subtag: Text, examples: [Example]) -> Bool {
  every example in examples { language.has_subtag(example.facts.target_language, subtag) }
}

spec fn all_have_detail(key: DetailKey, examples: [Example]) -> Bool {
  every example in examples { example.facts.details.has(key) }
}

spec fn all_have_code(edge: Edge, examples: [Example]) -> Bool {
  every example in examples { example.facts.is_coded_at(edge) }
}

pub spec fn Common.is_of(self, examples: [Example]) -> Bool {
  (every tag: Language { (@sole_language == tag) == all_are_for(tag, examples) })
    and (every subtag: Text { @subtags.has(subtag) == all_have_subtag(subtag, examples) })
    and (every key: DetailKey { @keys.has(key) == all_have_detail(key, examples) })
    and every edge: Edge { @coded_edges.has(edge) == all_have_code(edge, examples) }
}

// A doubt that's found applies, and none is found only if none applies.
pub proof fn first_doubt_is_right(common: Common, examples: [Example], facts: Facts) {
  require common.is_of(examples)
  claim if common.first_doubt(facts) returns found {
    match found {
      some(doubt) => doubt.applies_to(facts, examples)
      none => every doubt: Doubt { not doubt.applies_to(facts, examples) }
    }
  }
}
