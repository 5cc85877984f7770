// What it means for a job to be a folder's, and for a plan to be right for its job.
part of plan

// The job has the client's active examples, and the folder's files and the client's style as they
// are now.
pub spec fn Job.is_for(self, state: State, viewer: Viewer, id: Str) -> Bool {
  examples.are_active(@examples, state, viewer)
    and folders.stored(state, viewer, id) is some(folder)
    and styles.stored(state, viewer) is some(style)
    and are_all_from(@entries, state.sources, viewer, id, folder, style)
    and miss_nothing(@entries, state.sources, viewer, id, folder)
    and are_distinct(@entries)
}

// Equal jobs may have their details in different orders, which makes no difference to that.
pub proof fn equal_job_is_for(loaded: Job, planned: Job, state: State, viewer: Viewer, id: Str) {
  require loaded.is_for(state, viewer, id)
  claim if loaded == planned { planned.is_for(state, viewer, id) }

  if loaded == planned {
    examples.equal_are_active(loaded.examples, planned.examples, state, viewer)
    prove every at, entry in planned.entries { loaded.entries[at] == entry }
  }
}

// Each has the folder's date, details and languages, the client's names for those and their setting
// for spaces, and its own source's translation and chosen path.
pub spec fn are_all_from(
  entries: [Entry],
  sources: Sources,
  viewer: Viewer,
  id: Str,
  folder: Folder,
  style: Style,
) -> Bool {
  every entry in entries {
    viewer.sees(sources.row((viewer.client(), id, entry.wanted.facts.source))) is some(source)
      and entry.is_from(source, folder, style)
  }
}

pub spec fn Entry.is_from(self, source: Source, folder: Folder, style: Style) -> Bool {
  facts = @wanted.facts
  facts.date == folder.date
    and facts.details == folder.details
    and facts.source_language == folder.source_language
    and folder.target_languages.has(facts.target_language)
    and facts.source_name == style.names.get(facts.source_language)
    and facts.target_name == style.names.get(facts.target_language)
    and facts.spaces == style.spaces
    and @wanted.chosen_path == source.chosen_paths.get(facts.target_language)
    and @translation == source.translations.get(facts.target_language)
}

pub spec fn miss_nothing(
  entries: [Entry],
  sources: Sources,
  viewer: Viewer,
  id: Str,
  folder: Folder,
) -> Bool {
  every path: Text {
    if sources.row((viewer.client(), id, path)) is not none {
      has_every_language(entries, path, folder)
    }
  }
}

pub spec fn has_every_language(entries: [Entry], path: Str, folder: Folder) -> Bool {
  every language in folder.target_languages {
    any entry in entries {
      entry.wanted.facts.source == path and entry.wanted.facts.target_language == language
    }
  }
}

pub spec fn are_distinct(entries: [Entry]) -> Bool {
  every at, entry in entries {
    every earlier in entries[..at] {
      entry.wanted.facts.source != earlier.wanted.facts.source
        or entry.wanted.facts.target_language != earlier.wanted.facts.target_language
    }
  }
}

// A path that's chosen by hand overrides the recipes, but not the setting for spaces.
pub spec fn Entry.is_answered_by(self, answer: Answer, examples: [Example]) -> Bool {
  if @wanted.chosen_path is some(typed) {
    answer is :path(path)
      and path.bytes == match @wanted.facts.spaces {
        :keep => typed.bytes
        :underscore => typed.bytes.replace(" ", "_")
        :hyphen => typed.bytes.replace(" ", "-")
      }
  } else {
    habits.is_right(answer, examples, @wanted.facts)
  }
}

// No file is planned at a path with a space, unless the client's stored setting is `keep`.
pub proof fn plans_no_space(planned: Plan, state: State, viewer: Viewer, id: Str) {
  require planned.job.is_for(state, viewer, id) and clients.spaces_of(state, viewer) != some(:keep)
  claim every at in 0..planned.answers.size {
    if unheld(planned.answers[at]) is :path(path) { paths.is_spaceless(path) }
  } by {
    answers_no_space(planned.job.entries[at], unheld(planned.answers[at]), planned.job.examples)
  }
}

proof fn answers_no_space(entry: Entry, answer: Answer, examples: [Example]) {
  require entry.is_answered_by(answer, examples) and entry.wanted.facts.spaces != :keep
  claim if answer is :path(path) { paths.is_spaceless(path) }

  if answer is :path(path) and entry.wanted.chosen_path is none {
    recipe.gives_no_space(examples, entry.wanted.facts, path)
  }
}

// What the answer would be if no other file were in the way.
pub spec fn unheld(answer: Answer) -> Answer {
  if answer is :ask(habits.Question { reason: :path_taken, choices: [path] }) {
    :path(path)
  } else {
    answer
  }
}

pub spec fn are_apart(answers: [Answer]) -> Bool {
  every at, answer in answers {
    every earlier in 0..at {
      if answer is :path(path) and answers[earlier] is :path(other) {
        not paths.clash(paths.key(path), paths.key(other))
      }
    }
  }
}

// A file is held if its path clashes with one that the client has been given. Otherwise, it's only
// held for a clash with another file in this plan.
pub spec fn holds_just_clashes(answers: [Answer], delivered: Deliveries, client: Str) -> Bool {
  every at, answer in answers {
    if unheld(answer) is :path(path) {
      if answer is :path(_) {
        not taken.clashes(delivered, client, paths.key(path))
      } else {
        taken.clashes(delivered, client, paths.key(path)) or any other in 0..answers.size {
          other != at
            and unheld(answers[other]) is :path(rival)
            and paths.clash(paths.key(path), paths.key(rival))
        }
      }
    }
  }
}
