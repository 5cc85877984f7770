// README.md's table of pieces, written out plainly. It puts a path together where the code takes
// one apart, and it shares no list with the code, so a piece can't leave both by one slip.
import time
import unicode
import ./given { Details, Value }
import ./paths { FilePath, Spaces }
import ./recipe { Facts }

// A code is empty if the language has none of that kind.
pub table Tongue | codes: [Str; 6] {
  german         | ["de", "de", "de", "", "deu", "ger"]
  french         | ["fr", "fr", "fr", "", "fra", "fre"]
  brazilian      | ["pt-BR", "pt_BR", "pt", "BR", "por", "por"]
  english        | ["en", "en", "en", "", "eng", "eng"]
  austrian       | ["de-AT", "de_AT", "de", "AT", "deu", "ger"]
  taiwanese      | ["zh-Hant-TW", "zh_Hant_TW", "zh", "TW", "zho", "chi"]
  belgian        | ["nl-BE", "nl_BE", "nl", "BE", "nld", "dut"]
  filipino       | ["fil", "fil", "fil", "", "fil", "fil"]
  latin_american | ["es-419", "es_419", "es", "419", "spa", "spa"]
  serbian        | ["sr-Latn", "sr_Latn", "sr", "", "srp", "srp"]
  cantonese      | ["yue-Hant-030", "yue_Hant_030", "yue", "030", "yue", "yue"]
  zulu           | ["zu", "zu", "zu", "", "zul", "zul"]
  unassigned     | ["zz", "zz", "zz", "", "", ""]
}

// The words that count as a code for it in a source's name, in lower case.
pub fn Tongue.words(self) -> List<Text> {
  "{@codes[0]}-{@codes[4]}-{@codes[5]}".lower_ascii().split('-').filter_map(unless_empty)
}

const code_labels: [Str; 6] = ["", " locale", " language", " region", " iso3", " iso3b"]

pub table Day | parts: [Str; 8] {
  same        | ["2026", "26", "03", "3", "03", "3", "March", "Mar"]
  late        | ["2026", "26", "11", "11", "26", "26", "November", "Nov"]
  next_year   | ["2027", "27", "01", "1", "09", "9", "January", "Jan"]
  leap        | ["2000", "00", "02", "2", "29", "29", "February", "Feb"]
  far         | ["2105", "05", "12", "12", "31", "31", "December", "Dec"]
}

const date_labels: [Str; 8] = ["yyyy", "yy", "mm", "m", "dd", "d", "month", "mon"]

// Each word but the first begins with what separates it from the one before.
pub data Sample {
  folders: List<Text>,
  words: List<Text>,
  extension: Text?,
  source: Tongue,
  target: Tongue,
  day: Day,
  order: Text?,
  project: Text?,
  source_name: Text?,
  target_name: Text?,
  spaces: Spaces = :keep,
}

pub fn Sample.facts(self) -> Facts {
  [year, _, month, _, day, ..] = @day.parts
  var details = Details()
  if @order is some(text) { details["order"] = text }
  if @project is some(text) { details["project"] = text }
  Facts {
    source: FilePath(as_folders(@folders) + @words.join("") + @dot_extension()),
    source_language: @source.codes[0],
    target_language: @target.codes[0],
    date: time.Date.read("{year}-{month}-{day}") else panic("that isn't a date"),
    details,
    source_name: @source_name.map(name => Value(name)),
    target_name: @target_name.map(name => Value(name)),
    spaces: @spaces,
  }
}

fn as_folders(names: [Text]) -> Text { names.map(name => "{name}/").join("") }

fn Sample.dot_extension(self) -> Text { @extension.map(text => ".{text}") else "" }

// What each copied piece spells for this file, by its label.
pub fn Sample.pieces(self) -> Map<Text, Text?> {
  var plain = Map<Text, Text?>()
  plain[".ext"] = @dot_extension()
  plain["ext"] = @extension
  plain["detail order"] = @order
  plain["detail project"] = @project
  plain["source name"] = @source_name
  plain["target name"] = @target_name

  for count in 1..=8 {
    for (noun, names) in [("folder", @folders), ("word", @words.map(bare))] {
      plain["{noun} {count}"] = names.get(count - 1)
      plain["{noun} -{count}"] = names.get(names.size - count)
    }
  }

  for first in 1..=4 {
    for last in 1..=4 {
      is_whole = first == 1 and last == 1
      plain[if is_whole { "folders" } else { "folders {first} to -{last}" }] =
        run(@folders, first, last).map(names => as_folders(names))
      plain[if is_whole { "stem" } else { "words {first} to -{last}" }] =
        unless_empty(bare(run(@words, first, last)?.join("") else ""))
    }
  }

  for at, label in code_labels {
    plain["source{label}"] = unless_empty(@source.codes[at])
    plain["target{label}"] = unless_empty(@target.codes[at])
  }

  for at, label in date_labels { plain[label] = @day.parts[at] }

  var all = Map<Text, Text?>()
  for label, text in plain {
    all["\{{label}}"] = text
    all["\{{label}:lower}"] = text.map(it => unicode.nfc(unicode.lower(it)))
    all["\{{label}:upper}"] = text.map(it => unicode.nfc(unicode.upper(it)))
  }

  Map.of_pairs(all.map((label, text) => (label, text.map(it => marked(it, @spaces)))))
}

pub table mark(spaces: Spaces) -> Str {
  :keep       => " "
  :underscore => "_"
  :hyphen     => "-"
}

pub fn marked(text: Str, spaces: Spaces) -> Text { text.split(' ').list().join(mark(spaces)) }

fn run(names: [Text], first: Int, last: Int) -> List<Text>? {
  if first + last - 2 > names.size { none } else { names[first - 1..names.size - last + 1] }
}

fn bare(words: Text) -> Text { words.trim_chars(ascii_set("_-. ")) }

fn unless_empty(text: Str) -> Text? {
  if text == "" { none } else { text }
}

pub fn labels() -> List<Text> { varied[0].pieces().keys() }

// Each has every part, and they differ in all of them.
pub const varied: List<Sample> = [
  Sample {
    folders: numbered("Web", 8),
    words: numbered("Guide", 9, "_"),
    extension: "Docx",
    source: :brazilian,
    target: :austrian,
    day: :same,
    order: "Po4411",
    project: "Alps",
    source_name: "Português",
    target_name: "Austrian",
  },
  Sample {
    folders: numbered("Print", 9),
    words: numbered("Über", 11, " - "),
    extension: "Xls",
    source: :belgian,
    target: :taiwanese,
    day: :far,
    order: "B-77 ext",
    project: "Große Seen",
    source_name: "Flemish",
    target_name: "Chinese (Taiwan)",
  },
  Sample {
    folders: numbered("Old", 11),
    words: numbered("Terms", 8, "."),
    extension: "Md",
    source: :austrian,
    target: :belgian,
    day: :next_year,
    order: "Job 9",
    project: "Río",
    source_name: "Austrian",
    target_name: "Flemish",
  },
]

fn numbered(name: Str, count: Size, gap: Str = "") -> List<Text> {
  List.filled_by(count, at => "{if at > 0 { gap } else { "" }}{name}{"abcdefghijk"[at..at + 1]}")
}

// Drawn files share few words, so coincidences are common.
pub table Word | text: Str {
  de           | "de"
  guide        | "Guide"
  three        | "03"
  accented     | "Éß"
  greek        | "ΐ"
  letter       | "a"
}

pub table Gap | text: Str {
  dash        | "-"
  underscore  | "_"
  space       | " "
  wide        | " . "
}

// Two more than a piece can count to.
pub type Count = Int where 0 <= it <= 10

pub data Drawn {
  folders: [Word; 10],
  depth: Count,
  words: [Word; 11],
  more_words: Count,
  gaps: [Gap; 10],
  extension: Word?,
  source: Tongue,
  target: Tongue,
  day: Day,
  order: Word?,
  project: Word?,
  source_name: Word?,
  target_name: Word?,
  spaces: Spaces,
}

pub fn Drawn.sample(self) -> Sample {
  var words = names(@words[..@more_words + 1])
  for at in 1..words.size {
    // Without an extension, a dot between two words would begin one.
    gap = @gaps[at - 1]
    words[at].insert(0, if gap is :wide and @extension is none { " _ " } else { gap.text })
  }

  Sample {
    folders: names(@folders[..@depth]).map(name => name.replace("a", "a_b")),
    words,
    extension: @extension.map(word => copy word.text),
    source: @source,
    target: @target,
    day: @day,
    order: @order.map(word => copy word.text),
    project: @project.map(word => copy word.text),
    source_name: @source_name.map(word => copy word.text),
    target_name: @target_name.map(word => copy word.text),
    spaces: @spaces,
  }
}

// The later ones are numbered, or a path could be too repetitive to search.
fn names(words: [Word]) -> List<Text> {
  List.filled_by(words.size, at => if at < 4 {
    copy words[at].text
  } else {
    "{words[at].text}{at}"
  })
}
