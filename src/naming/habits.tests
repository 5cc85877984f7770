import ./samples { apply, example, file }

fn shown(examples: [Example]) -> Text {
  :learned(recipes) = learn(examples) else panic("nothing was learned")
  recipe.describe(recipes.plainest)
}

fn question(examples: [Example], facts: Facts) -> Question {
  :ask(asked) = learn(examples).name(facts) else panic("nothing was asked")
  asked
}

const suffixed = [
  example("Guide.docx", "Guide_de.docx"),
  example("Price list.xlsx", "Price list_fr.xlsx", "fr"),
]

test "a language suffix is learned from two examples" {
  expect shown(suffixed) == `{stem}_{target}{.ext}`
  expect learn(suffixed).name(file("Terms of use.pdf", "it")) == :path("Terms of use_it.pdf")
}

test "dates, capitals and folders are learned" {
  examples = [
    example("Guide.docx", "2025-11-20/DE/ACME_Guide.docx", "de", "2025-11-20"),
    example("Web/shop/Price list.xlsx", "2026-03-05/FR/Web/shop/ACME_Price list.xlsx", "fr"),
  ]

  expect shown(examples) == `{yyyy}-{mm}-{dd}/{target:upper}/{folders}ACME_{stem}{.ext}`
  expect learn(examples).name(file("Legal/手册.pdf", "ja", "2027-01-09"))
    == :path("2027-01-09/JA/Legal/ACME_手册.pdf")
}

test "the source's language can be replaced, and words can be moved" {
  replaced = [
    example("en/User_guide_en.md", "ger/User_guide_ger.md"),
    example("en/Help/Faq_en.txt", "fre/Help/Faq_fre.txt", "fr"),
  ]
  expect learn(replaced).name(file("en/a/b/How_to_pay_en.md", "nl"))
    == :path("dut/a/b/How_to_pay_dut.md")

  moved = [example("1042-Pump.pdf", "Pump (1042).pdf"), example("77-Valve.docx", "Valve (77).docx")]
  expect learn(moved).name(file("9-Hose.txt")) == :path("Hose (9).txt")
}

test "a coincidence is asked about until an example settles it" {
  same_day_and_month = [
    example("Alpha.txt", "0303_Alpha.txt", day: "2026-03-03"),
    example("Beta.md", "1111_Beta.md", day: "2026-11-11"),
  ]
  asked = question(same_day_and_month, file("Gamma.md", day: "2026-04-25"))
  expect asked.reason == :recipes_disagree
  expect asked.choices.sorted()
    == ["0404_Gamma.md", "0425_Gamma.md", "2504_Gamma.md", "2525_Gamma.md"]

  settled = same_day_and_month[..] + [example("Gamma.md", "2504_Gamma.md", day: "2026-04-25")]
  expect learn(settled).name(file("Delta.md", day: "2026-12-01")) == :path("0112_Delta.md")
}

test "one example could be all fixed text" {
  expect question(suffixed[..1], file("Terms.docx")).choices == ["Terms_de.docx", "Guide_de.docx"]
}

test "a folder or an extension that no example had is asked about" {
  expect question(suffixed, file("web/a.md")).choices.first_items(2) == ["a_de.md", "web/a_de.md"]
  bare = [example("Readme", "de_Readme"), example("News", "de_News")]
  expect question(bare, file("a.md")).choices.first_items(2) == ["de_a", "de_a.md"]
}

test "a question offers just a few of the paths" {
  examples = [example("text/en/Menu.po", "text/de/Menu.po")]
  expect question(examples, file("text/en/admin/Users.po")).choices.size == 6
}

test "a file that lacks a copied part is asked about" {
  by_folder = [
    example("Web/Alpha.md", "Web-Alpha.md"),
    example("Print/Old/Beta.txt", "Print-Beta.txt"),
  ]
  expect question(by_folder, file("Gamma.md")) == Question { reason: :missing_part }
}

test "a French file isn't called Deutsch without asking" {
  examples = [example("Alpha.md", "Deutsch/Alpha.md"), example("Beta.txt", "Deutsch/Beta.txt")]
  expect learn(examples).name(file("Gamma.md")) == :path("Deutsch/Gamma.md")
  expect question(examples, file("Gamma.md", "fr")).reason == :new_language
}

test "a recipe can't spell a way out of the folder, or a name that's too long" {
  examples = [example("Alpha one.md", "Alpha one/x"), example("Beta.txt", "Beta/x")]
  expect question(examples, file("...md")) == Question { reason: :invalid_path }
  expect question(suffixed, file("a".repeat(252) + ".md")).reason == :invalid_path
}

test "nothing is learned from no examples, or from ones that contradict each other" {
  expect learn([]) is :unknown(:no_examples)
  expect learn([example("a.md", "x.md"), example("a.md", "y.md")]) is :unknown(:no_recipe)
}

test "examples that are too repetitive are asked about, and not searched in part" {
  examples = [example("a_a_a_a_a_a_a_a", "a".repeat(255))]
  expect question(examples, file("b")).reason == :too_many_recipes
}

expect shown([example("Guide.md", "delivery/Guide_de.md")]) == `delivery/{stem}_{target}{.ext}`

// The generated files share few words, so coincidences are common.
table Word  | text: Str {
  de        | "de"
  guide     | "Guide"
  three     | "03"
  accented  | "Éß"
  two_words | "a_b"
}

table Tongue | tag: Language {
  german     | "de"
  french     | "fr"
  brazilian  | "pt-BR"
}

table Day   | text: Str {
  same      | "2026-03-03"
  late      | "2026-11-26"
  next_year | "2027-01-09"
}

data Sample {
  folders: (Word?, Word?),
  words: (Word, Word?),
  extension: Word?,
  tongue: Tongue,
  day: Day,
}

fn Sample.facts(self) -> Facts {
  folders = [@folders.0, @folders.1].filter_map(word => "{(try word).text}/").join("")
  second_word = @words.1.map(word => "-{word.text}") else ""
  extension = @extension.map(word => ".{word.text}") else ""
  file("{folders}{@words.0.text}{second_word}{extension}", @tongue.tag, @day.text)
}

type Pick = word(Word) | usual(u8) | any_piece(u16)

const usual_parts: List<recipe.Part> = [
  :folders(:all_but(0, 0)),
  :words(:all_but(0, 0)),
  :extension,
  :target_language(:tag),
  :date(:mm),
]

fn Pick.piece(self) -> Piece {
  match self {
    :word(word) => :fixed(word.text)
    :usual(at) => :copied(usual_parts[at % usual_parts.size], :unchanged)
    :any_piece(at) => recipe.copied_pieces[at % recipe.copied_pieces.size]
  }
}

test "whatever a client's real recipe is, no file gets any other path" (
  picks: [Pick; 3],
  samples: [Sample; 8],
) {
  real = [Piece.fixed("x")] + picks.map(pick => pick.piece()) + [Piece.fixed("x")]
  var examples = List<Example>()
  for sample in samples {
    facts = sample.facts()
    wanted = apply(real, facts)
    if learn(examples).name(facts) is :path(path) { expect wanted == path }

    examples.push(Example { facts, delivery: wanted else continue })
    :learned(recipes) = learn(examples) else panic("the real recipe wasn't found")
    for past in examples {
      expect apply(recipes.plainest, past.facts) == past.delivery
      expect recipes.name(past.facts) == :path(past.delivery)
    }
  }
}
