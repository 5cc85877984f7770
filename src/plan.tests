import server/scenarios
import ./scenes { Pair, de_and_fr, is_refused, new_pair, order, suffixed, take_on, with_server }

with scenarios

test "the translator is asked until an example settles it, and again if that's retired" {
  with_server(() => {
    pair = new_pair()
    _ = pair.add_example("Guide.docx", "Guide_de.docx")
    folder = pair.new_folder(["Terms.docx"], de_and_fr, is_translated: true)

    asked = pair.translator.get("{folder}/plan")
    expect asked.json_at("ready") == "false"
    expect asked.text_at("files.0.question.reason") == "recipes_disagree"
    expect asked.json_at("files.0.question.choices") == `["Terms_de.docx","Guide_de.docx"]`

    id = pair.add_example("Terms.docx", "Terms_fr.docx", "fr").text_at("id")
    settled = pair.translator.get("{folder}/plan")
    expect settled.json_at("ready") == "true" and settled.text_at("files.0.path") == "Terms_de.docx"

    _ = pair.translator.patch("{pair.url}/examples/{id}", `{"active":false}`)
    expect pair.translator.get("{folder}/plan").body == asked.body
  })
}

test "one client's examples don't change another's plan" {
  with_server(() => {
    acme = new_pair()
    bolt = take_on(acme.translator, "bolt")
    _ = bolt.add_example("Guide.docx", "Guide_de.docx")
    folder = bolt.new_folder(["Terms.docx"], de_and_fr, is_translated: true)

    before = bolt.translator.get("{folder}/plan").body
    acme.teach_suffixes()
    expect bolt.translator.get("{folder}/plan").body == before
  })
}

test "a path that's chosen by hand is for one file, and can be taken back" {
  with_server(() => {
    pair = new_pair()
    pair.teach_suffixes()
    folder = pair.new_folder(["Terms.pdf"], de_and_fr, is_translated: true)
    pair.choose_path(folder, "de", "Terms.pdf", "AGB.pdf")
    chosen = pair.translator.get("{folder}/plan")
    expect chosen.text_at("files.0.path") == "AGB.pdf"
    expect chosen.text_at("files.1.path") == "Terms_fr.pdf"

    expect pair.client.get("{folder}/plan").status() == 403
    expect pair.client.put("{folder}/paths/de/Terms.pdf", `{"path":"x"}`).status() == 403
    expect pair.client.delete("{folder}/paths/de/Terms.pdf").status() == 403
    expect pair.translator.delete("{folder}/paths/de/Terms.pdf").status() == 204
    expect pair.translator.get("{folder}/plan").text_at("files.0.path") == "Terms_de.pdf"
  })
}

test "a client who replaces a source doesn't undo the translator's choice of path" {
  with_server(() => {
    pair = new_pair()
    folder = pair.new_folder(["Terms.pdf"], de_and_fr)
    pair.choose_path(folder, "de", "Terms.pdf", "AGB.pdf")
    pair.upload_source(folder, "Terms.pdf", "second draft")
    pair.translate(folder, "Terms.pdf", de_and_fr)
    expect pair.translator.get("{folder}/plan").text_at("files.0.path") == "AGB.pdf"
  })
}

test "a region of three digits names a file as one of two letters does" {
  with_server(() => {
    pair = new_pair()
    for (source, delivery, language, day) in [
      ("Guide.docx", "AT/Guide.docx", "de-AT", "2026-03-05"),
      ("Price list.xlsx", "BR/Price list.xlsx", "pt-BR", "2025-11-20"),
      ("Terms of use.pdf", "CA/Terms of use.pdf", "fr-CA", "2026-07-14"),
    ] {
      expect pair.add_example(source, delivery, language, day).status() == 201
    }

    folder = pair.new_folder(["Menu.txt"], ["es-419"])
    expect pair.translator.get("{folder}/plan").text_at("files.0.path") == "419/Menu.txt"
  })
}

test "a file is named by its folder's order number" {
  with_server(() => {
    pair = new_pair()
    _ = pair.teach_orders()
    folder = pair.new_folder(["Menu.txt"], details: order("PO6003"))
    expect pair.planned(folder) == ["PO6003_Menu_es.txt"]
    expect pair.translator.get("{folder}/plan").json_at("files.0.details") == order("PO6003")

    bare = pair.new_folder(["Menu.txt"], details: `{}`)
    expect pair.planned(bare) == ["missing_part []"]
    expect pair.translator.get("{bare}/plan").json_at("files.0.details") == `{}`

    expect pair.planned(pair.new_folder(["Menu.txt"], details: order("po6003")))
      == [`recipes_disagree ["po6003_Menu_es.txt","PO6003_Menu_es.txt"]`]
    expect pair.planned(
      pair.new_folder(["Menu.txt"], details: `{"order":"PO6003","project":"Alps"}`)
    ) == [`new_detail ["PO6003_Menu_es.txt"]`]
  })
}

const from_one_job: [Str; 3] = [
  "PO4411_Guide_de.docx",
  "PO4411_Price list_fr.xlsx",
  "PO4411_Terms of use_it.pdf",
]

test "one job's order number doesn't go on the next job unasked" {
  with_server(() => {
    pair = new_pair()
    taught = pair.teach(from_one_job)
    folder = pair.new_folder(["Menu.txt"])
    expect pair.planned(folder) == ["PO4411_Menu_es.txt"]

    expect pair.set_details(folder, order("PO6003")).text_at("date") == "2027-01-09"
    expect pair.translator.get("{folder}/plan")
      .text_at("files.0.question.advice")
      .contains("Give the examples that detail, or take it off the folder")
    for example in taught {
      expect pair.planned(folder) == [`new_detail ["PO4411_Menu_es.txt"]`]
      expect pair.set_details(example, order("PO4411")).status() == 200
    }

    expect pair.planned(folder) == [`recipes_disagree ["PO6003_Menu_es.txt","PO4411_Menu_es.txt"]`]
    added = pair.add_example("Menu.txt", "PO6003_Menu_es.txt", "es", "2027-01-09", order("PO6003"))
    expect added.status() == 201 and pair.planned(folder) == ["PO6003_Menu_es.txt"]
  })
}

test "a new detail holds a delivery until a path is chosen by hand, and hides a clash" {
  with_server(() => {
    pair = new_pair()
    _ = pair.teach(["Guide.docx", "Price list.xlsx", "Terms of use.pdf"])
    folder = pair.new_folder(["Menu.txt"], ["es", "nl"], order("PO6003"), is_translated: true)
    expect pair.planned(folder) == [`new_detail ["Menu.txt"]`, `new_detail ["Menu.txt"]`]
    pair.choose_path(folder, "es", "Menu.txt", "Menu.txt")
    expect pair.planned(folder) == ["Menu.txt", `new_detail ["Menu.txt"]`]
    expect is_refused(pair.deliver(folder), 409, "open_questions")

    pair.choose_path(folder, "nl", "Menu.txt", "Kaart.txt")
    expect pair.deliver(folder).status() == 204
  })
}

test "a retired example needn't have the folder's details" {
  with_server(() => {
    pair = new_pair()
    old_style = "{pair.url}/examples/{pair.add_example("Faq.md", "de/Faq.md").text_at("id")}"
    expect pair.translator.patch(old_style, `{"active":false}`).status() == 200
    _ = pair.teach_orders()
    expect pair.planned(pair.new_folder(["Menu.txt"], details: order("PO6003")))
      == ["PO6003_Menu_es.txt"]
  })
}

test "a Serbian job doesn't get Bosnian's code unasked" {
  with_server(() => {
    pair = new_pair()
    _ = pair.teach(
      ["Guide_bos-deu.docx", "Price list_bos-fra.xlsx", "Terms of use_bos-ita.pdf"],
      from: "bs",
    )
    expect pair.planned(pair.new_folder(["Menu.txt"], from: "bs")) == ["Menu_bos-spa.txt"]

    serbian = pair.new_folder(["Menu.txt"], from: "sr")
    expect pair.planned(serbian) == [`recipes_disagree ["Menu_srp-spa.txt","Menu_bos-spa.txt"]`]
    added = pair.add_example("Menu.txt", "Menu_srp-spa.txt", "es", "2027-01-09", from: "sr")
    expect added.status() == 201 and pair.planned(serbian) == ["Menu_srp-spa.txt"]
  })
}

test "a less common language is named by either of its three-letter codes" {
  with_server(() => {
    acme = new_pair()
    _ = acme.teach(["Guide_deu.docx", "Price list_fra.xlsx", "Terms of use_ita.pdf"])
    five = ["mk", "ka", "hy", "af", "ta"]
    expect acme.planned(acme.new_folder(["Menu.txt"], five))
      == ["Menu_mkd.txt", "Menu_kat.txt", "Menu_hye.txt", "Menu_afr.txt", "Menu_tam.txt"]
    expect acme.planned(acme.new_folder(["Menu.txt"], ["zz"])) == ["missing_part []"]
    expect acme.add_example("Menu.txt", "Menu_mkd.txt", "mk").status() == 201

    bolt = take_on(acme.translator, "bolt")
    _ = bolt.teach(["Guide_ger.docx", "Price list_fre.xlsx", "Terms of use_ita.pdf"])
    expect bolt.planned(bolt.new_folder(["Menu.txt"], five))
      == ["Menu_mac.txt", "Menu_geo.txt", "Menu_arm.txt", "Menu_afr.txt", "Menu_tam.txt"]
  })
}

// Teaches three examples that swap an EN in the source's name for the target's code.
fn Pair.teach_swap(self, name: fn(Str, Str) -> Text) {
  for (stem, extension, language, day) in [
    ("Guide", "docx", "de", "2026-03-05"),
    ("Price list", "xlsx", "fr", "2025-11-20"),
    ("Terms of use", "pdf", "it", "2026-07-14"),
  ] {
    source = "{name(stem, "EN")}.{extension}"
    delivery = "{name(stem, language.upper_ascii())}.{extension}"
    expect @add_example(source, delivery, language, day).status() == 201
  }
}

test "a file is asked about if it doesn't end in a code for its language, as every example does" {
  with_server(() => {
    pair = new_pair()
    pair.teach_swap((stem, code) => "{stem}_{code}")
    for (from, source, planned) in [
      ("en", "Menu_EN.txt", "Menu_ES.txt"),
      ("en", "Wine list_en.txt", "Wine list_ES.txt"),
      ("en", "Tea_eng.txt", "Tea_ES.txt"),
      ("en", "Plain notes.docx", `unlike_examples ["Plain_ES.docx"]`),
      ("en", "Terms_EN_v2.docx", `unlike_examples ["Terms_EN_ES.docx"]`),
      ("en", "Map.txt", "missing_part []"),
      ("fr", "Menu_FR.txt", "Menu_ES.txt"),
      ("fr", "Tea_EN.txt", `unlike_examples ["Tea_ES.txt"]`),
    ] {
      expect pair.planned(pair.new_folder([source], from: from)) == [planned]
    }
  })
}

test "or if it doesn't begin with one, as every example does" {
  with_server(() => {
    pair = new_pair()
    pair.teach_swap((stem, code) => "{code}_{stem}")
    expect pair.planned(pair.new_folder(["EN_Wine list.txt", "Plain notes.docx"]))
      == ["ES_Wine list.txt", `unlike_examples ["ES_notes.docx"]`]
  })
}

test "a retired example needn't have the code" {
  with_server(() => {
    pair = new_pair()
    old_style = "{pair.url}/examples/{pair.add_example("Faq.md", "de/Faq.md").text_at("id")}"
    expect pair.translator.patch(old_style, `{"active":false}`).status() == 200
    pair.teach_swap((stem, code) => "{stem}_{code}")
    expect pair.planned(pair.new_folder(["Plain notes.docx"]))
      == [`unlike_examples ["Plain_ES.docx"]`]
  })
}

test "a file that's unlike the examples holds a delivery until its path is chosen by hand" {
  with_server(() => {
    pair = new_pair()
    pair.teach_swap((stem, code) => "{stem}_{code}")
    folder = pair.new_folder(["Plain notes.docx"], is_translated: true)
    expect is_refused(pair.deliver(folder), 409, "open_questions")
    expect pair.translator.get("{folder}/plan")
      .text_at("files.0.question.advice")
      .contains("Check the recipes' path, and choose one by hand")

    pair.choose_path(folder, "es", "Plain notes.docx", "Plain notes_ES.docx")
    expect pair.deliver(folder).status() == 204
    expect pair.client.get("{folder}/delivery/Plain%20notes_ES.docx").body
      == "Plain notes.docx in es"
  })
}

test "a doubt about a file's folder isn't hidden by a recipe that copies a word it lacks" {
  with_server(() => {
    pair = new_pair()
    expect pair.add_example("Guide_EN.docx", "Guide_DE.docx").status() == 201
    expect pair.add_example("Prices_EN.xlsx", "Prices_FR.xlsx", "fr", "2025-11-20").status() == 201
    expect pair.planned(pair.new_folder(["Help/Menu.txt", "Menu.txt"])) == [
      `recipes_disagree ["Menu_ES.txt","Help/Menu_ES.txt","help/Menu_ES.txt","HELP/Menu_ES.txt"]`,
      `missing_part ["Menu_ES.txt"]`,
    ]
  })
}

test "a client who deletes a source drops the path that was chosen for it" {
  with_server(() => {
    pair = new_pair()
    _ = pair.teach(suffixed)
    folder = pair.new_folder(["Menu.txt"])
    pair.choose_path(folder, "es", "Menu.txt", "Carta.txt")
    expect pair.planned(folder) == ["Carta.txt"]

    expect pair.client.delete("{folder}/sources/Menu.txt").status() == 204
    pair.upload_source(folder, "Menu.txt", "Soup")
    expect pair.planned(folder) == ["Menu_es.txt"]
    expect pair.translator.get("{folder}/plan").json_at("files.0.chosen_by_hand") == "false"
    expect pair.translator.delete("{folder}/paths/es/Menu.txt").status() == 404
  })
}

test "paths clash by Unicode's default rules for case, and not by Turkish ones" {
  with_server(() => {
    pair = new_pair()
    _ = pair.teach(suffixed)
    expect pair.planned(pair.new_folder(["Straße.txt", "STRASSE.txt", "ışık.txt", "IŞIK.txt"])) == [
      "IŞIK_es.txt",
      `path_taken ["STRASSE_es.txt"]`,
      `path_taken ["Straße_es.txt"]`,
      "ışık_es.txt",
    ]
  })
}

test "a disagreement has just one choice if the other name is too long" {
  with_server(() => {
    pair = new_pair()
    expect pair.add_example("Faq.md", "Faq_de.md").status() == 201
    folder = pair.new_folder(["a".repeat(252) + ".md"], ["de"])
    expect pair.planned(folder) == [`recipes_disagree ["Faq_de.md"]`]
  })
}

test "a real word is dropped unasked if it's a code for the folder's language" {
  with_server(() => {
    pair = new_pair()
    pair.teach_swap((stem, code) => "{stem}_{code}")
    expect pair.planned(pair.new_folder(["About us.docx"], from: "en-US")) == ["About_ES.docx"]
    expect pair.planned(pair.new_folder(["About us.docx"])) == [`unlike_examples ["About_ES.docx"]`]
  })
}
