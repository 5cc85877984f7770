// Reads the parts of a request that several routes share, and refuses bad ones with 400.
import error
import server/http { Rest }
import ./naming/given { DetailKey, Details }
import ./naming/paths { FilePath }

// For an address that a file is to be stored at, so every limit on a path applies.
pub fn new_path_in(rest: Rest) -> FilePath { paths.read(rest.text) else fail bad_path() }

// For an address that only looks a file up. It skips the limits that were added later, so that a
// file that was stored before them can still be reached.
pub fn existing_path_in(rest: Rest) -> FilePath {
  paths.read_existing(rest.text) else fail bad_path()
}

fn bad_path() -> error.Error {
  error.bad_request("that isn't a usable file path", code: "bad_path")
}

// A body's field is plain text until here, since a path's size only counts once it's composed.
pub fn path_in_field(field: Str, text: Str) -> FilePath {
  error.check_field(
    field,
    paths.read(text),
    "must be a relative path such as docs/guide.docx, with no colon or backslash",
  )
}

pub fn details_in_field(sent: Map<DetailKey, Text>) -> Details {
  error.check_field(
    "details",
    given.read_details(sent),
    "must be at most 8 values of 1 to 100 bytes, with no control character, slash, backslash or colon",
  )
}
