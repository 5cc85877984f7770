import ./given { Details }
import ./language { Language }
import ./model { Drawn, Sample, Tongue, Word }
import ./paths { Spaces }
import ./samples { apply, example, file }

fn shown(examples: [Example]) -> Text {
  :learned(recipes, _) = learn(examples) else panic("nothing was learned")
  recipe.describe(recipes.plainest)
}

fn question(examples: [Example], facts: Facts) -> Question {
  :ask(asked) = learn(examples).name(facts) else panic("nothing was asked")
  asked
}

const suffixed = [
  example("Guide.docx", "Guide_de.docx"),
  example("Price list.xlsx", "Price list_fr.xlsx", "fr"),
]

test "a language suffix is learned from two examples" {
  expect shown(suffixed) == `{stem}_{target}{.ext}`
  expect learn(suffixed).name(file("Terms of use.pdf", "it")) == :path("Terms of use_it.pdf")
}

test "dates, capitals and folders are learned" {
  examples = [
    example("Guide.docx", "2025-11-20/DE/ACME_Guide.docx", "de", "2025-11-20"),
    example("Web/shop/Price list.xlsx", "2026-03-05/FR/Web/shop/ACME_Price list.xlsx", "fr"),
  ]

  expect shown(examples) == `{yyyy}-{mm}-{dd}/{target:upper}/{folders}ACME_{stem}{.ext}`
  expect learn(examples).name(file("Legal/手册.pdf", "ja", "2027-01-09"))
    == :path("2027-01-09/JA/Legal/ACME_手册.pdf")
}

test "the source's language can be replaced, and words can be moved" {
  replaced = [
    example("en/User_guide_en.md", "ger/User_guide_ger.md"),
    example("en/Help/Faq_en.txt", "fre/Help/Faq_fre.txt", "fr"),
  ]
  expect learn(replaced).name(file("en/a/b/How_to_pay_en.md", "nl"))
    == :path("dut/a/b/How_to_pay_dut.md")

  moved = [example("1042-Pump.pdf", "Pump (1042).pdf"), example("77-Valve.docx", "Valve (77).docx")]
  expect learn(moved).name(file("9-Hose.txt")) == :path("Hose (9).txt")
}

test "a coincidence is asked about until an example settles it" {
  same_day_and_month = [
    example("Alpha.txt", "0303_Alpha.txt", day: "2026-03-03"),
    example("Beta.md", "1111_Beta.md", day: "2026-11-11"),
  ]
  asked = question(same_day_and_month, file("Gamma.md", day: "2026-04-25"))
  expect asked.reason == :recipes_disagree
  expect asked.choices.sorted()
    == ["0404_Gamma.md", "0425_Gamma.md", "2504_Gamma.md", "2525_Gamma.md"]

  settled = same_day_and_month[..] + [example("Gamma.md", "2504_Gamma.md", day: "2026-04-25")]
  expect learn(settled).name(file("Delta.md", day: "2026-12-01")) == :path("0112_Delta.md")
}

test "one example could be all fixed text" {
  expect question(suffixed[..1], file("Terms.docx")).choices == ["Terms_de.docx", "Guide_de.docx"]
}

test "a folder or an extension that no example had is asked about" {
  expect question(suffixed, file("web/a.md")).choices.first_items(2) == ["a_de.md", "web/a_de.md"]
  bare = [example("Readme", "de_Readme"), example("News", "de_News")]
  expect question(bare, file("a.md")).choices.first_items(2) == ["de_a", "de_a.md"]
}

test "a question offers just a few of the paths" {
  examples = [example("text/en/Menu.po", "text/de/Menu.po")]
  expect question(examples, file("text/en/admin/Users.po")).choices.size == 6
}

test "a file that lacks a copied part is asked about" {
  by_folder = [
    example("Web/Alpha.md", "Web-Alpha.md"),
    example("Print/Old/Beta.txt", "Print-Beta.txt"),
  ]
  expect question(by_folder, file("Gamma.md")) == Question { reason: :missing_part }
}

test "a French file isn't called Deutsch without asking" {
  examples = [example("Alpha.md", "Deutsch/Alpha.md"), example("Beta.txt", "Deutsch/Beta.txt")]
  expect learn(examples).name(file("Gamma.md")) == :path("Deutsch/Gamma.md")
  expect question(examples, file("Gamma.md", "fr")).reason == :new_language
}

test "nor when the examples are for two kinds of German" {
  examples = [
    example("Alpha.md", "Deutsch/Alpha.md", "de-DE"),
    example("Beta.txt", "Deutsch/Beta.txt", "de-AT"),
  ]
  expect learn(examples).name(file("Gamma.md", "de-CH")) == :path("Deutsch/Gamma.md")
  expect learn(examples).name(file("Gamma.md", "fr"))
    == :ask(Question { reason: :new_language, choices: ["Deutsch/Gamma.md"] })
}

// What a client might call each one's language, script and region, if its tag has them. No piece
// spells these.
table Audience | tag: Language | names: [Str; 3] {
  german       | "de"          | ["Deutsch", "", ""]
  austrian     | "de-AT"       | ["Deutsch", "", "Austria"]
  swiss_german | "de-CH"       | ["Deutsch", "", "Swiss"]
  swiss_french | "fr-CH"       | ["French", "", "Swiss"]
  mainland     | "zh-Hans-CN"  | ["Chinese", "Simplified", "Mainland"]
  taiwanese    | "zh-Hant-TW"  | ["Chinese", "Traditional", "Taiwan"]
  hong_kong    | "zh-Hant-HK"  | ["Chinese", "Traditional", "Hong Kong"]
  spanish      | "es-419"      | ["Spanish", "", "Latin America"]
  portuguese   | "pt-419"      | ["Portuguese", "", "Latin America"]
}

test "no file is put under another language's, script's or region's name" {
  (kind, first, second) = (each(0..3), each(Audience.all), each(Audience.all))
  if first.names[kind] == "" or second.names[kind] == "" { return }
  learned = learn([
    example("Alpha.md", FilePath("{first.names[kind]}/Alpha.md"), first.tag),
    example("Beta.txt", FilePath("{second.names[kind]}/Beta.txt"), second.tag),
  ])

  for new in Audience.all {
    if learned.name(file("Gamma.md", new.tag)) is :path(path) {
      expect path == "{new.names[kind]}/Gamma.md"
    }
  }
}

fn with_order(number: Str?) -> Details {
  if number is some(text) { Map.of_pairs([("order", text)]) } else { Map() }
}

test "no file gets the last job's order number, whichever examples name it" {
  numbers = [each(none, "PO4411"), each(none, "PO4411")]
  examples = [
    example("Alpha.md", "PO4411 Alpha.md", details: with_order(numbers[0])),
    example("Beta two.txt", "PO4411 Beta two.txt", details: with_order(numbers[1])),
  ]

  asked = question(examples, file("Gamma.md", details: with_order("PO6003")))
  expect asked.reason == if numbers.has(none) { :new_detail } else { :recipes_disagree }
}

test "a new detail comes after the doubts about the recipes, and before an unusable path" {
  examples = [
    example("Web/Alpha one.md", "Web/Alpha one"),
    example("Print/Old/Beta.txt", "Print/Beta"),
  ]

  details = with_order("PO1")
  expect question(suffixed[..1], file("Terms.docx", details: details)).reason == :recipes_disagree
  expect question(examples, file("Gamma.md", details: details)).reason == :missing_part
  expect question(examples, file("Web/Gamma.md", "fr", details: details)).reason == :new_language

  expect question(examples, file("Web/...md")).reason == :invalid_path
  expect question(examples, file("Web/...md", details: details)) == Question { reason: :new_detail }
}

test "a missing code comes after a new language or detail, and before an unusable path" {
  examples = [example("Alpha_EN.md", "Alpha_EN/x"), example("_Beta two-en_.txt", "_Beta two-en_/x")]
  expect question(examples, file("Gamma.md", "fr")).reason == :new_language
  expect question(examples, file("Gamma.md", details: with_order("PO1"))).reason == :new_detail

  expect question(examples, file("Gamma_EN .md")) == Question { reason: :invalid_path }
  expect question(examples, file("Gamma .md")) == Question { reason: :unlike_examples }
  expect question(examples, file("_.md")) == Question { reason: :unlike_examples, choices: ["_/x"] }
}

test "a recipe can't spell a way out of the folder, or a name that's too long" {
  examples = [example("Alpha one.md", "Alpha one/x"), example("Beta.txt", "Beta/x")]
  expect question(examples, file("...md")) == Question { reason: :invalid_path }
  expect question(suffixed, file("a".repeat(252) + ".md")).reason == :invalid_path
}

test "nothing is learned from no examples, or from ones that contradict each other" {
  expect learn([]) is :unknown(:no_examples)
  expect learn([example("a.md", "x.md"), example("a.md", "y.md")]) is :unknown(:no_recipe)
}

test "examples that are too repetitive are asked about, and not searched in part" {
  examples = [example("a_a_a_a_a_a_a_a", "a".repeat(255))]
  expect question(examples, file("b")).reason == :too_many_recipes
}

expect shown([example("Guide.md", "delivery/Guide_de.md")]) == `delivery/{stem}_{target}{.ext}`

test "a name in capitals doesn't pass for fixed text because of its accents" {
  examples = [example("Μαΐου.txt", "ΜΑ\u{3aa}\u{301}ΟΥ.txt")]
  expect learn(examples).name(file("Terms.txt")) is :ask(Question { reason: :recipes_disagree, .. })
}

test "last year's 26 doesn't pass for fixed text" {
  examples = [
    example("Alpha.md", "Alpha_26.md", "de", "2026-03-05"),
    example("Beta two.txt", "Beta two_26.txt", "fr", "2026-11-20"),
  ]
  expect learn(examples).name(file("Gamma.md", day: "2026-12-31")) == :path("Gamma_26.md")
  expect question(examples, file("Gamma.md", day: "2027-01-01")).choices.sorted()
    == ["Gamma_26.md", "Gamma_27.md"]
}

// Each of a real recipe's items is a piece's label, or else fixed text.
fn by_model(real: [Text], sample: Sample) -> FilePath? {
  by_pieces(real, sample.pieces(), sample.spaces)
}

fn by_pieces(real: [Text], pieces: Map<Text, Text?>, spaces: Spaces) -> FilePath? {
  var path = "x"
  for item in real { path.add(try (pieces.get(item) else some(item))) }
  FilePath(model.marked(path + "x", spaces))
}

test "no piece passes for fixed text, and varied examples settle each one" {
  for label in model.labels() {
    examples = model.varied.map(sample => Example {
      facts: sample.facts(),
      delivery: by_model([label], sample) else panic("a varied sample has every part"),
    })

    new = examples[2]
    expect (label, question(examples[..1], new.facts).reason) == (label, :recipes_disagree)
    expect (label, learn(examples[..2]).name(new.facts)) == (label, :path(new.delivery))
  }
}

type Pick = word(Word) | space | usual(u8) | any_piece(u16)

const usual_labels: List<Text> = [`{folders}`, `{stem}`, `{.ext}`, `{target}`, `{mm}`]

fn Pick.item(self, labels: [Text]) -> Text {
  match self {
    :word(word) => word.text
    :space => " "
    :usual(at) => usual_labels[at % usual_labels.size]
    :any_piece(at) => labels[at % labels.size]
  }
}

test "whatever a client's real recipe is, no file gets any other path" (
  picks: [Pick; 3],
  files: [Drawn; 8],
  spaces: Spaces,
) {
  labels = model.labels()
  real = picks[..].map(pick => pick.item(labels))
  var examples = List<Example>()
  for drawn in files {
    sample = Sample { ..drawn.sample(), spaces }
    facts = sample.facts()
    wanted = by_model(real, sample)
    if learn(examples).name(facts) is :path(path) { expect wanted == path }

    examples.push(Example { facts, delivery: wanted else continue })
    learned = learn(examples)
    :learned(recipes, _) = learned else panic("the real recipe wasn't found")
    for past in examples {
      expect apply(recipes.plainest, past.facts) == past.delivery
      is_in_all = past.facts.details.all((key, _) => examples.all(it => it.facts.details.has(key)))
      expect learned.name(past.facts)
        == if is_in_all {
          :path(past.delivery)
        } else {
          :ask(Question { reason: :new_detail, choices: [past.delivery] })
        }
    }
  }
}

// A varied sample, cut down to every shape of up to 2 folders and 3 words, with or without its
// extension.
fn small_shapes(whole: Sample) -> List<Sample> {
  var shapes = List<Sample>()
  for depth in 0..=2 {
    for count in 1..=3 {
      for extension in [none, whole.extension] {
        words = whole.words[..count].map(word => word.replace(".", "_"))
        shapes.push(Sample { ..whole, folders: whole.folders[..depth], words, extension })
      }
    }
  }

  shapes
}

// Two examples of one shape leave many pieces that could be the real one, or could follow it.
test "if two recipes that fit give different paths, the question says so and shows it" {
  shape = each(0..18)
  taught = model.varied[..2].map(whole => copy small_shapes(whole)[shape])
  taught_pieces = taught.map(sample => sample.pieces())
  files = small_shapes(model.varied[2]).map(sample => (sample.facts(), sample.pieces()))
  labels = model.labels()
  for real in [`{stem}`, `{word 1}`, `{word -1}`, `{folder 1}`, `{folders}`, `{ext}`] {
    deliveries = taught_pieces.filter_map(pieces => by_pieces([real], pieces, :keep))
    if deliveries.is_empty() { continue }
    examples =
      List.filled_by(2, at => Example { facts: taught[at].facts(), delivery: deliveries[at] })
    learned = learn(examples)
    fitting = labels
      .flat_map(label => [["", label], [real, label]])
      .filter(
        rival => taught_pieces.filter_map(pieces => by_pieces(rival, pieces, :keep)) == deliveries
      )

    for (facts, pieces) in files {
      if Set.of(fitting.filter_map(rival => by_pieces(rival, pieces, :keep))).size < 2 { continue }
      :ask(asked) = learned.name(facts) else panic("nothing was asked")
      expect (real, facts.source, asked.reason) == (real, facts.source, :recipes_disagree)
      expect Set.of(asked.choices).size >= 2
    }
  }
}

// What a drawn source's name has at one end: a code for its own language, one for any, or a word.
type Tip = own_code(u8) | own_capitals(u8) | some_code(Tongue, u8) | word(Word)

fn Tip.text(self, own: Tongue) -> Text {
  match self {
    :own_code(at) => own.words()[at % own.words().size]
    :own_capitals(at) => Tip.own_code(at).text(own).upper_ascii()
    :some_code(tongue, at) => Tip.own_code(at).text(tongue)
    :word(word) => word.text
  }
}

data Tipped { tongue: Tongue, tips: [Tip; 2], gap: model.Gap }

fn Tipped.has_code(self, end: Int) -> Bool {
  @tongue.words().has(@tips[end].text(@tongue).lower_ascii())
}

// Its folder and its extension are codes too, which mustn't count.
fn Tipped.facts(self, order: Str) -> Facts {
  code = @tongue.codes[2]
  stem = [@tips[0].text(@tongue), "Notes", @tips[1].text(@tongue)].join(@gap.text)
  facts = file(FilePath("{code}/{stem}.{code}"), details: with_order(order))
  Facts { ..facts, source_language: @tongue.codes[0] }
}

// The recipes all copy the order number alone, so there's no other reason to ask.
test "a file is unlike the examples just if it lacks a code at an end where they all have one" (
  taught: [Tipped; 2],
  new: Tipped,
) {
  learned = learn([
    Example { facts: taught[0].facts("K"), delivery: "K" },
    Example { facts: taught[1].facts("Q"), delivery: "Q" },
  ])

  is_unlike = [0, 1].any(end => taught.all(past => past.has_code(end)) and not new.has_code(end))
  match learned.name(new.facts("X")) {
    :path(path) => expect path == "X" and not is_unlike
    :ask(asked) => expect is_unlike and asked.reason == :unlike_examples and asked.choices == ["X"]
  }
}

test "a client who swaps a code for the target's never loses another word unasked" (new: Tipped) {
  is_last = each(false, true)
  learned = learn(
    [("Guide", "md", "de"), ("Price list", "txt", "fr"), ("Terms of use", "pdf", "it")].map(
      ((stem, extension, target)) => example(
        FilePath("{with_code(stem, "en", is_last)}.{extension}"),
        FilePath("{with_code(stem, target, is_last)}.{extension}"),
        Language(target),
      )
    )
  )

  words = [new.tips[0].text(new.tongue), "Notes", new.tips[1].text(new.tongue)]
  facts = Facts {
    ..file(FilePath("{words.join(new.gap.text)}.md"), "ja"),
    source_language: new.tongue.codes[0],
  }

  if learned.name(facts) is :path(path) {
    kept = path.split_in(ascii_set("_-. ")).list()
    expect words.all(word => kept.has(word) or new.tongue.words().has(word.lower_ascii()))
  }
}

fn with_code(stem: Str, code: Str, is_last: Bool) -> Text {
  if is_last { "{stem}_{code}" } else { "{code}_{stem}" }
}
