// Paths inside a source or a delivery folder.
import unicode

const max_path_bytes = 1_024
const max_name_bytes = 255
const max_depth = 32

pub type FilePath = Text
  where is_file_path(it),
    "must be a relative path such as docs/guide.docx, with no colon or backslash"

fn is_file_path(text: Str) -> Bool {
  // It doesn't start at the root or at a drive, and none of its steps goes up.
  claim if result {
    every name in text.split('/') {
      name != "" and name != ".." and not name.has('\\') and not name.has(':')
    }
  }

  text.size <= max_path_bytes
    and text.split('/').count() <= max_depth
    and text.split('/').all(is_name)
}

// Windows drops a final dot or space, which would give a file two spellings. Refusing those also
// refuses "." and "..". A backslash or a colon could lead out of the folder there.
fn is_name(name: Str) -> Bool {
  if not 1 <= name.size <= max_name_bytes or name.ends_with(".") or name.ends_with(" ") {
    return false
  }

  name.bytes.all(byte => byte is not 0..=31 | 127 | '\\' | ':')
}

// Some systems send "é" as two characters, and the same name has to match however it came.
pub fn read_existing(text: Str) -> FilePath? { FilePath.of(unicode.nfc(text)) }

// Reads a path that's to be stored. A further limit goes here and not in FilePath, so that the
// files that are already stored can still be loaded and found.
pub fn read(text: Str) -> FilePath? {
  path = try read_existing(text)
  if fits_in_address(path) and not has_control_character(path) { path } else { none }
}

// The router takes "..;x" for "..", as some servers do, so such a file couldn't be downloaded.
fn fits_in_address(path: Str) -> Bool {
  path.split_in(ascii_set("/;")).all(part => part != "." and part != "..")
}

pub fn has_control_character(text: Str) -> Bool {
  text.chars.any(char => unicode.category(char) is :control)
}

// What a client wants for each space in a delivery path.
pub type Spaces = keep | underscore | hyphen

pub fn Spaces.write(self, take text: Text) -> Text {
  claim if self == :keep { result == text } else { not result.has(' ') }

  match self {
    :keep => text
    :underscore => text.replace(" ", "_")
    :hyphen => text.replace(" ", "-")
  }
}

// It has no space, or it's the composed form of a text that has none. paths.tests tries every
// character, to show that composing makes no space.
pub spec fn is_spaceless(path: FilePath) -> Bool {
  not path.has(' ') or any text: Text { not text.has(' ') and read(text) == path }
}

// Returns the folders, with their final slash, and the file's own name.
pub fn split(path: Str) -> (Str, Str) {
  slash = path.find_last('/') else return ("", path)
  (path[..slash + 1], path[slash + 1..])
}

// Returns the stem, and the extension with its dot. A name such as ".profile" is all stem.
pub fn split_extension(name: Str) -> (Str, Str) {
  if name.find_last('.') is some(dot) and dot > 0 { (name[..dot], name[dot..]) } else { (name, "") }
}

// Two paths have the same key if a disk that ignores case would take them for one file.
pub fn key(path: Str) -> Text {
  path.split('/').map(name => unicode.name_key(name)).join("/")
}

pub spec fn is_inside(path: [u8], folder: [u8]) -> Bool {
  folder.size < path.size and path[..folder.size] == folder and path[folder.size] == '/'
}

// Files with these keys can't both be saved: they're one file, or one would be the other's folder.
pub spec fn clash(key: [u8], other: [u8]) -> Bool {
  key == other or is_inside(key, other) or is_inside(other, key)
}

// For "a/b/c" these are "a/b" and "a".
pub fn parents(path: Str) -> List<Str> {
  claim every folder in result { is_inside(path, folder) }
  claim every folder: Text {
    if is_inside(path, folder) { result.has(folder) }
  }

  var found = List<Str>(), rest: Str = path
  while rest.find_last('/') is some(slash) {
    invariant rest.size <= path.size and rest.bytes == path.bytes[..rest.size]
    invariant every folder: Text {
      if is_inside(path, folder) and folder.size >= rest.size { found.has(folder) }
    }

    rest = rest[..slash]
    found.push(rest)
  }

  found
}
