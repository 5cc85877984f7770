import tasks
import server/scenarios
import ./scenes { Pair, four_names, is_refused, new_pair, sign_up, take_on, with_server }

with scenarios

fn Pair.names(self) -> Text { @translator.get("{@url}/languages").json_at("names") }

test "a client's list starts empty, and is replaced as a whole" {
  with_server(() => {
    acme = new_pair()
    bolt = take_on(acme.translator, "bolt")
    expect acme.translator.get("{acme.url}/languages").body == `{"names":{}}`
    expect acme.set_names(four_names).status() == 204
    expect acme.names() == four_names and bolt.names() == `{}`

    expect acme.set_names(`{"es":"Espan\u0303ol","es-419":"Español"}`).status() == 204
    expect acme.names() == `{"es":"Español","es-419":"Español"}`
    expect acme.set_names(`{}`).status() == 204 and acme.names() == `{}`
  })
}

test "the names are for the translator alone" {
  with_server(() => {
    pair = new_pair()
    for (other, status) in [(pair.client, 403), (sign_up("eve"), 404)] {
      expect other.get("{pair.url}/languages").status() == status
      expect Pair { ..pair, translator: other }.set_names(four_names).status() == status
    }

    expect pair.names() == `{}`
  })
}

// This many of the longest tags, which all have the same name.
fn many_names(count: Size, name: Str) -> Text {
  "\{" + List.filled_by(count, at => "\"yue-Hant-{at.zero_pad(3)}\":\"{name}\"").join(",") + "}"
}

test "a bad list gets 400 and changes nothing" {
  with_server(() => {
    pair = new_pair()
    expect pair.set_names(four_names).status() == 204
    for names in [
      `{"DE":"German"}`,
      `{"de":""}`,
      many_names(1, "x".repeat(101)),
      `{"de":"German/Deutsch"}`,
      `{"de":"German\n"}`,
      `{"de":49}`,
      many_names(201, "Cantonese"),
      `[]`,
      `null`,
    ] {
      expect (names, pair.set_names(names).status()) == (names, 400)
    }

    expect pair.translator.put("{pair.url}/languages", `{}`).status() == 400
    expect pair.names() == four_names
  })
}

test "the longest list is accepted, even if it's sent decomposed and escaped" {
  with_server(() => {
    pair = new_pair()
    expect pair.set_names(many_names(200, `\u03b9\u0308\u0301`.repeat(50))).status() == 204
    expect pair.names() == many_names(200, "\u{390}".repeat(50))
  })
}

const by_name: [Str; 3] = [
  "German/Guide.docx",
  "French/Price list.xlsx",
  "Italian/Terms of use.pdf",
]

test "a file is named by its own client's name for its exact tag" {
  with_server(() => {
    acme = new_pair()
    expect acme.set_names(four_names).status() == 204
    _ = acme.teach(by_name)
    expect acme.translator.get("{acme.url}/recipe").text_at("recipe")
      == `{target name}/{stem}{.ext}`
    expect acme.planned(acme.new_folder(["Menu.txt"], ["es", "de-AT", "nl"]))
      == ["Spanish/Menu.txt", "missing_part []", "missing_part []"]

    bolt = take_on(acme.translator, "bolt")
    expect bolt.add_example("Guide.docx", by_name[0]).status() == 201
    expect is_refused(
      bolt.add_example("Price list.xlsx", by_name[1], "fr", "2025-11-20"),
      409,
      "no_recipe",
    )
  })
}

test "the source language's name can be copied too" {
  with_server(() => {
    pair = new_pair()
    expect pair.set_names(`{"en":"Anglais","pt":"Portugais"}`).status() == 204
    _ = pair.teach(["anglais-de/Guide", "anglais-fr/Price list", "anglais-it/Terms of use"])
    folder = pair.new_folder(["Menu.txt"], from: "pt")
    expect pair.planned(folder) == [`recipes_disagree ["portugais-es/Menu","anglais-es/Menu"]`]
  })
}

test "a new list applies to the folders and the examples that are already there" {
  with_server(() => {
    pair = new_pair()
    expect pair.set_names(four_names).status() == 204
    guide = pair.teach(by_name)[0]
    folder = pair.new_folder(["Menu.txt"], ["es", "es-419"])

    five_names = four_names.replace("}", `,"es-419":"Spanish"}`)
    expect pair.set_names(five_names).status() == 204
    expect pair.planned(folder) == List.filled(2, Text(`path_taken ["Spanish/Menu.txt"]`))

    renamed = four_names.replace("German", "Deutsch")
    expect is_refused(pair.set_names(renamed), 409, "no_recipe")
    expect is_refused(pair.set_names(`{}`), 409, "no_recipe")
    expect pair.names() == five_names

    expect pair.translator.patch(guide, `{"active":false}`).status() == 200
    expect pair.set_names(renamed).status() == 204
    expect is_refused(pair.translator.patch(guide, `{"active":true}`), 409, "no_recipe")
  })
}

test "names that make the examples too repetitive to check are refused" {
  with_server(() => {
    pair = new_pair()
    expect pair.add_example("Guide.docx", List.filled(4, "x".repeat(250)).join("/")).status() == 201
    expect is_refused(pair.set_names(`{"de":"x","en":"x"}`), 409, "too_many_recipes")
    expect pair.names() == `{}`
  })
}

test "of an example and a list that contradicts it, sent at once, one is kept" {
  with_server(() => {
    pair = new_pair()
    expect pair.set_names(four_names).status() == 204
    expect pair.add_example("Guide.docx", by_name[0]).status() == 201
    statuses = simulate(only: [], () => tasks.map_index(2, i => {
      if i == 0 { return pair.set_names(`{}`).status() }
      pair.add_example("Price list.xlsx", by_name[1], "fr").status()
    }))

    expect statuses == [204, 409] or statuses == [409, 201]
  })
}
