// Short ways to write facts and examples in tests, and the plain way to follow one recipe.
import time
import ./given { Details }
import ./language { Language }
import ./paths { FilePath }
import ./recipe { Example, Facts, Piece }

pub fn file(
  source: FilePath,
  target: Language = "de",
  day: Str = "2026-03-05",
  details: Details = Map(),
) -> Facts {
  date = time.Date.read(day) else panic("that isn't a date")
  Facts {
    source,
    source_language: "en",
    target_language: target,
    date,
    details,
    source_name: none,
    target_name: none,
    spaces: :keep,
  }
}

pub fn example(
  source: FilePath,
  delivery: FilePath,
  target: Language = "de",
  day: Str = "2026-03-05",
  details: Details = Map(),
) -> Example {
  Example { facts: file(source, target, day, details), delivery }
}

pub fn apply(recipe: [Piece], facts: Facts) -> Text? {
  var path = ""
  for piece in recipe { path.add(try piece.spell(facts)) }
  path
}
