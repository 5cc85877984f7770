// Arranges the files of one delivery, so that each has a path of its own or a question.
import ./habits { Answer, Habits, Question }
import ./paths { FilePath }
import ./recipe { Facts }

// A `chosen_path` is the translator's answer for this file alone, and no recipe is applied to it.
// It's as they typed it, with any spaces.
pub data Wanted { facts: Facts, chosen_path: FilePath? = none }

// Returns an answer for each file. If two would clash, both are asked about, since neither has the
// better right. `is_taken` says whether a path's key clashes with an earlier delivery.
pub fn arrange(learned: Habits, files: [Wanted], is_taken: pure fn(Str) -> Bool) -> List<Answer> {
  claim result.size == files.size

  // A path is the translator's choice or the recipes' own, and no earlier delivery has it.
  claim every at, answer in result {
    if answer is :path(path) {
      answer == propose(learned, files[at]) and not is_taken(paths.key(path))
    }
  }

  // No two files get the same path, even on a disk that ignores case, and none is another's folder.
  claim every at, answer in result {
    every earlier in 0..at {
      if answer is :path(path) and result[earlier] is :path(other) {
        not paths.clash(paths.key(path), paths.key(other))
      }
    }
  }

  // A file is only held back from its own answer by a real clash.
  claim every at, answer in result {
    answer == propose(learned, files[at])
      or (propose(learned, files[at]) is :path(path)
        and answer == :ask(Question { reason: :path_taken, choices: [path] })
        and (is_taken(paths.key(path)) or any other in 0..files.size {
          other != at
            and propose(learned, files[other]) is :path(rival)
            and paths.clash(paths.key(path), paths.key(rival))
        }))
  }

  answers = files.map(file => propose(learned, file))
  keys = answers.map(answer => key_of(answer))
  clashing = clashing_keys(keys)
  List.filled_by(files.size, at => {
    if answers[at] is :path(path)
        and keys[at] is some(key)
        and (clashing.has(key) or is_taken(key)) {
      Answer.ask(Question { reason: :path_taken, choices: [path] })
    } else {
      answers[at]
    }
  })
}

fn propose(learned: Habits, file: Wanted) -> Answer {
  typed = file.chosen_path else return learned.name(file.facts)
  :path(FilePath(file.facts.spaces.write(typed)))
}

fn key_of(answer: Answer) -> Text? {
  if answer is :path(path) { paths.key(path) } else { none }
}

// Returns the keys that come twice, and those where one file would be another's folder.
fn clashing_keys(keys: [Text?]) -> Set<Text> {
  claim every at in 0..keys.size {
    if keys[at] is some(key) {
      result.has(key) == any other in 0..keys.size {
        other != at and keys[other] is some(rival) and paths.clash(key, rival)
      }
    }
  }

  var seen = Set<Text>(), clashing = Set<Text>()
  for at, each_key in keys {
    invariant every key: Text { seen.has(key) == keys[..at].has(some(key)) }
    invariant every key: Text { clashing.has(key) == is_repeated(key, keys[..at]) }

    key = each_key else continue
    if not seen.add(key) { clashing.add(key) }
  }

  prove every at in 0..keys.size {
    if keys[at] is some(key) { seen.has(key) }
  }

  clashing.add_all(nested_keys(seen))
  clashing
}

spec fn is_repeated(key: Text, keys: [Text?]) -> Bool {
  any at in 0..keys.size {
    any earlier in 0..at { keys[at] == some(key) and keys[earlier] == some(key) }
  }
}

// Returns the keys that are inside another, or that have another inside them.
fn nested_keys(keys: Set<Text>) -> Set<Text> {
  claim every key in keys {
    every folder in keys {
      if paths.is_inside(key, folder) { result.has(key) and result.has(folder) }
    }
  }

  claim every key in result { is_nested(key, keys) }

  var nested = Set<Text>()
  for key in keys {
    invariant every done in keys {
      if not _rest.has(done) {
        every folder in keys {
          if paths.is_inside(done, folder) { nested.has(done) and nested.has(folder) }
        }
      }
    }

    spec before = nested
    parents = paths.parents(key)
    for at, parent in parents {
      invariant every found in nested { is_nested(found, keys) }
      invariant every found in before { nested.has(found) }
      invariant every done in parents[..at] {
        if keys.has(done) { nested.has(done) and nested.has(key) }
      }

      if keys.has(parent) {
        nested.add(parent)
        nested.add(key)
      }
    }
  }

  nested
}

spec fn is_nested(key: Text, keys: Set<Text>) -> Bool {
  any other in keys { paths.is_inside(key, other) or paths.is_inside(other, key) }
}
