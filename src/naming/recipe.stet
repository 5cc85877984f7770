// A recipe is a list of pieces, which spell a delivery path from the facts about one file.
import time
import unicode
import ./given { DetailKey, Details, Value }
import ./language { Code, Language }
import ./paths { FilePath, Spaces }

// All that a delivery path may depend on.
pub data Facts {
  source: FilePath,
  source_language: Language,
  target_language: Language,
  date: time.Date,
  details: Details,
  // The client's own names for the two languages.
  source_name: Value?,
  target_name: Value?,
  spaces: Spaces,
}

pub data Example { facts: Facts, delivery: FilePath }

// Fixed text is a row of pieces, one for each character.
pub type Piece = fixed(Char) | copied(Part, Casing)

pub type Part =
  | folders(Span)
  | words(Span)
  | extension  // With its dot, and empty if there's none.
  | file_type  // The extension without its dot.
  | source_language(Code)
  | target_language(Code)
  | source_name
  | target_name
  | date(DatePart)
  | detail(DetailKey)

const max_position = 7
const max_skipped = 3

pub type Position = Int where 0 <= it <= max_position
pub type Skipped = Int where 0 <= it <= max_skipped

// Which of a path's folders, or of its stem's words, to copy.
pub type Span = all_but(first: Skipped, last: Skipped) | from_start(Position) | from_end(Position)

pub type DatePart = yyyy | yy | mm | dd | m | d | month | mon

pub table Casing | suffix: Str {
  unchanged      | ""
  lower          | ":lower"
  upper          | ":upper"
}

// Every piece that isn't fixed text, for a file with these details. The plainest come first.
pub fn copied_pieces(details: Details) -> List<Piece> {
  // The search tries only these, so one that was left out would pass for fixed text.
  claim every part: Part {
    every casing: Casing {
      part.is_lacking_in(details) or result.has(:copied(part, casing))
    }
  }

  parts = details.keys().map(key => Part.detail(key)) + usual_parts()
  Casing.all.flat_map(casing => parts.map(part => Piece.copied(part, casing)))
}

pub spec fn Part.is_lacking_in(self, details: Details) -> Bool {
  self is :detail(key) and not details.has(key)
}

fn usual_parts() -> List<Part> {
  claim every part: Part { part is :detail(_) or result.has(part) }

  var parts: List<Part> = [:extension, :file_type]
  for code in Code.all {
    parts.extend([:target_language(code), :source_language(code)])
  }

  parts.extend([:target_name, :source_name])
  parts.append(DatePart.all.map(part => Part.date(part)))
  parts + all_spans().flat_map(span => [Part.words(span), Part.folders(span)])
}

fn all_spans() -> List<Span> {
  claim every span: Span { result.has(span) }

  var spans = List<Span>()
  for first in 0..=max_skipped {
    for last in 0..=max_skipped { spans.push(:all_but(first, last)) }
  }

  for position in 0..=max_position { spans.extend([:from_start(position), :from_end(position)]) }

  spans
}

// What a recipe means: its pieces' texts in order, or none if the file lacks one of them.
pub spec fn spelled(recipe: [Piece], facts: Facts) -> [u8]? {
  piece = recipe.first() else return some([])
  (try piece.text_for(facts)).bytes + (try spelled(recipe[1..], facts))
}

// The proofs hold whatever a piece spells, so they needn't look inside it.
pub spec fn Piece.text_for(self, facts: Facts) -> Text? {
  opaque
  @spell(facts)
}

// So no recipe for an example can copy a detail that it lacks, and the search needn't try one.
pub proof fn needs_its_detail(part: Part, casing: Casing, facts: Facts) {
  claim if part.is_lacking_in(facts.details) { Piece.copied(part, casing).text_for(facts) is none }
}

// No recipe at all spells a space for a client who takes none.
pub proof fn spells_no_space(recipe: [Piece], facts: Facts) {
  require facts.spaces != :keep
  claim if spelled(recipe, facts) is some(bytes) { not bytes.has(' ') }

  if recipe.size > 0 { spells_no_space(recipe[1..], facts) }
}

pub spec fn reproduces(recipe: [Piece], examples: [Example]) -> Bool {
  every example in examples {
    spelled(recipe, example.facts) == some(example.delivery.bytes)
  }
}

pub spec fn can_explain(examples: [Example]) -> Bool {
  any recipe: List<Piece> { reproduces(recipe, examples) }
}

pub spec fn all_spell(examples: [Example], facts: Facts, text: Text) -> Bool {
  every recipe: List<Piece> {
    if reproduces(recipe, examples) { spelled(recipe, facts) == some(text.bytes) }
  }
}

// Some recipe reproduces the examples, and each one that does gives the file this path.
pub spec fn all_give(examples: [Example], facts: Facts, path: FilePath) -> Bool {
  can_explain(examples) and any text: Text {
    all_spell(examples, facts, text) and paths.read(text) == path
  }
}

pub proof fn gives_no_space(examples: [Example], facts: Facts, path: FilePath) {
  require facts.spaces != :keep and all_give(examples, facts, path)
  claim paths.is_spaceless(path)

  prove every recipe: List<Piece> {
    if reproduces(recipe, examples) and spelled(recipe, facts) is some(bytes) { not bytes.has(' ') }
  } by {
    spells_no_space(recipe, facts)
  }
}

// Returns none if the file lacks the part that this copies, such as a third word. A client who
// takes no spaces can't have one as fixed text either, since their mark is a piece of its own.
pub fn Piece.spell(self, facts: Facts) -> Text? {
  claim if facts.spaces != :keep and result is some(text) { not text.has(' ') }

  match self {
    :fixed(' ') if facts.spaces != :keep => none
    :fixed(char) => "{char}"
    :copied(part, casing) => facts.spaces.write(casing.apply(try part.spell(facts)))
  }
}

// A change of case can part a letter from its accent, and the examples' paths have them composed.
fn Casing.apply(self, take text: Text) -> Text {
  match self {
    :unchanged => text
    :lower => unicode.nfc(unicode.lower(text))
    :upper => unicode.nfc(unicode.upper(text))
  }
}

fn Part.spell(self, facts: Facts) -> Text? {
  (folders, name) = paths.split(facts.source)
  (stem, extension) = paths.split_extension(name)
  match self {
    :folders(span) => copy_folders(folders, span)
    :words(span) => copy_words(stem, span)
    :extension => extension
    :file_type => try extension.strip_prefix(".")
    :source_language(code) => language.spell(facts.source_language, code)
    :target_language(code) => language.spell(facts.target_language, code)
    :source_name => try facts.source_name
    :target_name => try facts.target_name
    :date(part) => spell_date(facts.date, part)
    :detail(key) => try facts.details.get(key)
  }
}

// Returns the start and the end of the span in a list of `count` items.
fn Span.range(self, count: Size) -> (Int, Int)? {
  (start, end) = match self {
    :all_but(first, last) => (Int(first), count - last)
    :from_start(position) => (Int(position), position + 1)
    :from_end(position) => (count - position - 1, count - position)
  }

  if 0 <= start <= end <= count { (start, end) } else { none }
}

// A run of folders keeps its final slash and may be empty, so one recipe suits any depth.
fn copy_folders(folders: Str, span: Span) -> Text? {
  names = folders.split('/').filter(name => name != "")
  (start, end) = try span.range(names.size)
  if span is :all_but(_, _) {
    names[start..end].map(name => "{name}/").join("")
  } else {
    names[start]
  }
}

// A run of words keeps the separators that are inside it.
fn copy_words(stem: Str, span: Span) -> Text? {
  if span is :all_but(0, 0) { return stem }
  words = word_ranges(stem)
  (start, end) = try span.range(words.size)
  if start == end { none } else { stem[words[start].0..words[end - 1].1] }
}

const separators = ascii_set("_-. ")

fn word_ranges(stem: Str) -> List<(Int, Int)> {
  var ranges = List<(Int, Int)>(), start = 0
  for word in stem.split_in(separators) {
    if word != "" { ranges.push((start, start + word.size)) }
    start += word.size + 1
  }

  ranges
}

// A word at one end of a source's stem.
pub type Edge = first | last

// Whether that word is a code for the source's language, as the last of "Guide_EN.docx" may be.
pub fn Facts.has_code_at(self, edge: Edge) -> Bool {
  span: Span = if edge is :first { :from_start(0) } else { :from_end(0) }
  Part.words(span).spell(self) is some(word) and language.is_code(word, @source_language)
}

// The proofs hold whatever counts as a code, so they needn't look inside that.
pub spec fn Facts.is_coded_at(self, edge: Edge) -> Bool {
  opaque
  @has_code_at(edge)
}

const month_names: List<Text> = [
  "January", "February", "March", "April", "May", "June", "July", "August", "September", "October",
  "November", "December",
]

fn spell_date(date: time.Date, part: DatePart) -> Text {
  match part {
    :yyyy => date.year.zero_pad(4)
    :yy => date.year.floor_mod(100).zero_pad(2)
    :mm => date.month.zero_pad(2)
    :dd => date.day.zero_pad(2)
    :m => "{date.month}"
    :d => "{date.day}"
    :month => month_names[date.month - 1]
    :mon => month_names[date.month - 1][..3]
  }
}

// Writes a recipe for people, as in "{target}/{stem}_{yyyy}{.ext}".
pub fn describe(recipe: [Piece]) -> Text {
  recipe
    .map(piece => match piece {
      :fixed(char) => "{char}".replace(`{`, `{{`).replace(`}`, `}}`)
      :copied(part, casing) => "\{{part.label()}{casing.suffix}}"
    })
    .join("")
}

fn Part.label(self) -> Text {
  match self {
    :folders(:all_but(0, 0)) => "folders"
    :folders(span) => span.label("folder")
    :words(:all_but(0, 0)) => "stem"
    :words(span) => span.label("word")
    :extension => ".ext"
    :file_type => "ext"
    :source_language(:tag) => "source"
    :source_language(code) => "source {code.name}"
    :target_language(:tag) => "target"
    :target_language(code) => "target {code.name}"
    :source_name => "source name"
    :target_name => "target name"
    :date(part) => part.name
    :detail(key) => "detail {key}"
  }
}

// People count from 1, and -1 is the last.
fn Span.label(self, noun: Str) -> Text {
  match self {
    :all_but(first, last) => "{noun}s {first + 1} to -{last + 1}"
    :from_start(position) => "{noun} {position + 1}"
    :from_end(position) => "{noun} -{position + 1}"
  }
}
