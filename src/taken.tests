import server/attachments { fake_file }
import ./naming/paths { FilePath }
import ./state { State }

// "." and "0" sort just before and after "/", so they're the nearest misses.
table Spot | path: FilePath | names: Str {
  a        | "a"            | "a/"
  upper    | "A"            | "a/"
  spaced   | " a"           | "a/"
  dotted   | "a.b"          | "a.b/"
  zero     | "a0"           | "a0/"
  past     | "a0/b"         | "a0/b/"
  inside   | "a/b"          | "a/b/"
  accented | "A/É"          | "a/é/"
  deep     | " A/é/c/d"     | "a/é/c/d/"
  other    | "b/a"          | "b/a/"
}

test "a path is taken just if it couldn't be saved beside that client's files" (
  own: [Spot],
  others: [Spot],
  asked: Spot,
) {
  var state = State {}
  for (client, spots) in [("c", own), ("b", others), ("c0", others), ("c/a", others)] {
    for spot in spots {
      row = Private(client, Delivered { path: spot.path, file: fake_file() })
      state.delivered.put((client, "folder", spot.names, "de"), row)
    }
  }

  expect has(state.delivered, "c", paths.key(asked.path))
    == own.any(spot => spot.names.starts_with(asked.names) or asked.names.starts_with(spot.names))
}
