import ./model { Drawn, Sample }
import ./samples { apply, file }

// These are for a file that has both of the model's details.
const all_pieces = copied_pieces(model.varied[0].facts().details)

fn copied(label: Str, facts: Facts) -> Text? {
  piece =
    all_pieces.first_where(piece => describe([piece]) == "\{{label}}") else panic("no such piece")
  piece.spell(facts)
}

test "each piece copies what its label says" {
  (label, text) = each(
    ("folders", "en/Docs/ui/"),
    ("folders 2 to -1", "Docs/ui/"),
    ("folders 4 to -1", ""),
    ("folder 1", "en"),
    ("folder -2:lower", "docs"),
    ("stem", "Über uns - v2_en"),
    ("stem:upper", "ÜBER UNS - V2_EN"),
    ("words 1 to -2", "Über uns - v2"),
    ("word 3", "v2"),
    ("word -4:lower", "über"),
    (".ext", ".docx"),
    ("ext:upper", "DOCX"),
    ("source:upper", "EN"),
    ("target", "pt-BR"),
    ("target locale:lower", "pt_br"),
  )
  expect copied(label, file("en/Docs/ui/Über uns - v2_en.docx", "pt-BR")) == text
}

test "a part that the file lacks spells nothing" {
  label = each(
    "folder 1",
    "folders 2 to -1",
    "word 2",
    "words 1 to -2",
    "ext",
    "target region",
    "detail order",
    "source name",
    "target name",
  )
  expect copied(label, file("README")) is none
}

expect DatePart.all.map(part => spell_date(file("a").date, part)).join(" ")
  == "2026 26 03 05 3 5 March Mar"

test "a recipe joins its pieces, and gives no path if one is missing" {
  recipe: List<Piece> = [
    :copied(:words(:from_start(1)), :upper),
    :fixed('{'),
    :fixed('1'),
    :fixed('}'),
  ]
  expect apply(recipe, file("a_b.txt")) == `B{1}` and apply(recipe, file("a.txt")) is none
  expect describe(recipe) == `{word 2:upper}{{1}}`
}

test "no two pieces have the same label" {
  expect Set.of(all_pieces.map(piece => describe([piece]))).size == all_pieces.size
}

test "the folders, the stem and the extension make up any path" (facts: Facts) {
  expect ["folders", "stem", ".ext"].filter_map(label => copied(label, facts)).join("")
    == model.marked(facts.source, facts.spaces)
  for piece in copied_pieces(facts.details) { _ = piece.spell(facts) }
}

fn expect_as_in_model(sample: Sample) {
  var wanted = sample.pieces()
  for piece in all_pieces {
    label = describe([piece])
    expect (label, wanted.swap_remove(label)) == (label, some(piece.spell(sample.facts())))
  }

  expect wanted.keys() == []
}

test "the pieces are just those that README.md lists" {
  spaces = each(Spaces.all)
  for sample in model.varied { expect_as_in_model(Sample { ..sample, spaces }) }
}

test "each piece spells what README.md says, for any file" (drawn: Drawn) {
  expect_as_in_model(drawn.sample())
}

test "each month has its name" {
  dates = List.filled_by(12, at => file("a", day: "2026-{(at + 1).zero_pad(2)}-01").date)
  expect dates.map(date => spell_date(date, :month)).join(" ")
    == "January February March April May June July August September October November December"
}

// Examples are stored in this form, so a piece that spelled another could match none of them.
test "a piece spells a letter as a stored path does, in either case" {
  casing = each(Casing.all)
  for code in 0x41..0x2200 {
    letter = Char.of(u32(code)) else panic("surrogates come later")
    for accent in ["", "\u{301}", "\u{30c}"] {
      source = paths.read("x{letter}{accent}") else continue
      text = Piece.copied(:words(:all_but(0, 0)), casing).spell(file(source))
        else panic("every file has a stem")
      expect paths.read(text) == text
    }
  }
}
