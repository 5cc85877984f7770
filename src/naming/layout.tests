import ./model
import ./paths { Spaces }
import ./samples { example, file }

fn is_clash(answer: Answer) -> Bool { answer is :ask(Question { reason: :path_taken, .. }) }

test "a recipe that drops the folders can't give two files one path" {
  flat = habits.learn([example("Web/Shop/Alpha.md", "Alpha.md"), example("Beta.txt", "Beta.txt")])
  files = [file("a/Faq.md"), file("b/FAQ.md"), file("b/News.md"), file("Old.md")]
  answers = arrange(flat, files.map(facts => Wanted { facts }), key => key == "old.md")
  expect answers.map(answer => is_clash(answer)) == [true, true, false, true]
  expect answers[2] == :path("News.md")
}

test "a chosen path needs no recipe" {
  files = [Wanted { facts: file("a"), chosen_path: "b" }, Wanted { facts: file("b") }]
  expect arrange(habits.learn([]), files, _ => false)
    == [:path("b"), :ask(Question { reason: :no_examples })]
}

table Spot | path: FilePath {
  a        | "a"
  upper    | "A"
  ab       | "ab"
  inside   | "a/b"
  deep     | "A/b/c"
  other    | "b/a"
  beside   | "b/b"
}

test "a file is held just if it couldn't be saved beside another" (spots: [Spot]) {
  files = spots.map(spot => Wanted { facts: file("x"), chosen_path: spot.path })
  names = spots.map(spot => spot.path.lower_ascii() + "/")
  for at, answer in arrange(habits.learn([]), files, _ => false) {
    overlaps = names.count(name => name.starts_with(names[at]) or names[at].starts_with(name))
    expect if overlaps > 1 { is_clash(answer) } else { answer == :path(spots[at].path) }
  }
}

test "any chosen path is still usable with a mark for each space" (
  names: [Text; 3],
  spaces: Spaces,
) {
  typed = paths.read(" {names[0]}  {names[1]}/. {names[2]}x") else return
  files = [Wanted { facts: Facts { ..file("a"), spaces }, chosen_path: typed }]
  [:path(path)] = arrange(habits.learn([]), files, _ => false) else panic("it was asked about")
  expect path == model.marked(typed, spaces) and paths.read(path) == path
}
