// Arranges the files of one delivery, so that each has a path of its own or a question.
import ./habits { Answer, Habits, Question }
import ./paths { FilePath }
import ./recipe { Facts }

// A `chosen_path` is the translator's answer for this file alone, and no recipe is applied to it.
pub data Wanted { facts: Facts, chosen_path: FilePath? = none }

// Returns an answer for each file. If two would clash, both are asked about, since neither has the
// better right. `is_taken` says whether a path's key clashes with an earlier delivery.
pub fn arrange(learned: Habits, files: [Wanted], is_taken: pure fn(Str) -> Bool) -> List<Answer> {
  claim result.size == files.size

  // A path is the translator's choice or the recipes' own, and no earlier delivery has it.
  claim every at, answer in result {
    if answer is :path(path) {
      answer == propose(learned, files[at]) and not is_taken(paths.key(path))
    }
  }

  // No two files get the same path, even on a disk that ignores case.
  claim every at, answer in result {
    every earlier in 0..at {
      if answer is :path(path) and result[earlier] is :path(other) {
        paths.key(path) != paths.key(other)
      }
    }
  }

  answers = files.map(file => propose(learned, file))
  keys = answers.map(answer => key_of(answer))
  clashing = clashing_keys(keys)
  List.filled_by(files.size, at => {
    if answers[at] is :path(path)
        and keys[at] is some(key)
        and (clashing.has(key) or is_taken(key)) {
      Answer.ask(Question { reason: :path_taken, choices: [path] })
    } else {
      answers[at]
    }
  })
}

fn propose(learned: Habits, file: Wanted) -> Answer {
  if file.chosen_path is some(path) { :path(path) } else { learned.name(file.facts) }
}

fn key_of(answer: Answer) -> Text? {
  if answer is :path(path) { paths.key(path) } else { none }
}

// Returns the keys that come twice, and those where one file would be another's folder.
fn clashing_keys(keys: [Text?]) -> Set<Text> {
  claim every at in 0..keys.size {
    every earlier in 0..at {
      if keys[at] is some(key) and keys[earlier] == key { result.has(key) }
    }
  }

  var seen = Set<Text>(), clashing = Set<Text>()
  for each_key in keys {
    key = each_key else continue
    if not seen.add(key) { clashing.add(key) }
  }

  for key in seen {
    for parent in paths.parents(key) {
      if seen.has(parent) {
        clashing.add(parent)
        clashing.add(key)
      }
    }
  }

  clashing
}
