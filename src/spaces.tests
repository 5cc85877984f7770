import server/scenarios { kill, start }
import ./scenes { is_refused, new_pair, order, sign_up, suffixed, take_on, with_server }

with scenarios

test "each client starts with keep, and has a setting of their own that outlasts a crash" {
  with_server(() => {
    acme = new_pair()
    bolt = take_on(acme.translator, "bolt")
    expect acme.translator.get("{acme.url}/spaces").body == `{"spaces":"keep"}`
    for spaces in ["underscore", "hyphen", "keep"] {
      acme.set_spaces(spaces)
      kill()
      start([])
      expect acme.spaces() == spaces and bolt.spaces() == "keep"
    }
  })
}

test "a bad setting gets 400 and changes nothing" {
  with_server(() => {
    pair = new_pair()
    pair.set_spaces("hyphen")
    for body in [
      `{}`,
      `{"spaces":"_"}`,
      `{"spaces":"Underscore"}`,
      `{"spaces":null}`,
      `{"spaces":0}`,
      `{"spaces":["keep"]}`,
      `{"spaces":{"keep":[]}}`,
      `{"spaces":{"keep":null}}`,
      `{"spaces":"keep","tabs":"keep"}`,
      `{"spaces":"keep","spaces":"underscore"}`,
      `["keep"]`,
      `"keep"`,
      "",
    ] {
      expect (body, pair.translator.put("{pair.url}/spaces", body).status()) == (body, 400)
    }

    expect pair.spaces() == "hyphen"
  })
}

test "the setting is for the translator alone" {
  with_server(() => {
    pair = new_pair()
    for (other, status) in [(pair.client, 403), (sign_up("eve"), 404)] {
      expect other.get("{pair.url}/spaces").status() == status
      expect other.put("{pair.url}/spaces", `{"spaces":"hyphen"}`).status() == status
    }

    expect pair.spaces() == "keep"
  })
}

test "the setting goes when the client is dropped" {
  with_server(() => {
    pair = new_pair()
    pair.set_spaces("hyphen")
    expect pair.translator.delete(pair.url).status() == 204
    expect pair.translator.get("{pair.url}/spaces").status() == 404

    id = pair.translator.post("/clients", `{"name":"Acme","account":"acme"}`).text_at("id")
    expect pair.translator.get("/clients/{id}/spaces").text_at("spaces") == "keep"
  })
}

test "recipes are learned with their own client's setting" {
  with_server(() => {
    acme = new_pair()
    acme.teach_underscores()
    expect acme.translator.get("{acme.url}/recipe").text_at("recipe") == `{stem}_{target}{.ext}`

    bolt = take_on(acme.translator, "bolt")
    expect bolt.spaces() == "keep"
    expect bolt.add_example("Guide.docx", "Guide_de.docx").status() == 201
    expect is_refused(
      bolt.add_example("Price list.xlsx", "Price_list_fr.xlsx", "fr", "2025-11-20"),
      409,
      "no_recipe",
    )
  })
}

test "each plain space gets a mark, in a path or a choice" {
  with_server(() => {
    pair = new_pair()
    pair.teach_underscores()
    expect pair.planned(pair.new_folder(["How to pay.txt", "Sign-up form.txt", "Wine  list.txt"]))
      == ["How_to_pay_es.txt", "Sign-up_form_es.txt", "Wine__list_es.txt"]

    folder = pair.new_folder(["Help files/Our story.txt", "Tea\u{a0}menu.txt"])
    plan = pair.translator.get("{folder}/plan")
    expect plan.text_at("files.0.question.reason") == "recipes_disagree"
    choices = plan.json_at("files.0.question.choices")
    expect choices.contains(`"Help_files/Our_story_es.txt"`) and not choices.has(' ')
    expect plan.text_at("files.1.path") == "Tea\u{a0}menu_es.txt"
  })
}

test "so does a space in a detail or in a language's name" {
  with_server(() => {
    pair = new_pair()
    pair.set_spaces("hyphen")
    names = `{"de":"German","fr":"French","it":"Italian","pt-BR":"Brazilian Portuguese"}`
    expect pair.set_names(names).status() == 204
    _ = pair.teach(
      ["PO-4411/German/Guide.docx", "B-77/French/Price-list.xlsx", "X9/Italian/Terms-of-use.pdf"],
      ["PO 4411", "B 77", "X9"],
    )

    folder = pair.new_folder(["Old_wine list.txt"], ["pt-BR"], order("PO 6003"))
    expect pair.planned(folder) == ["PO-6003/Brazilian-Portuguese/Old_wine-list.txt"]
    expect pair.client.get("{pair.url}/folders").json_at("folders.0.details") == order("PO 6003")

    // No name may end in a space, but this one doesn't.
    expect pair.set_details(folder, order("PO 6003 ")).status() == 200
    expect pair.planned(folder) == ["PO-6003-/Brazilian-Portuguese/Old_wine-list.txt"]
  })
}

test "a new setting applies at once to a folder that's already there" {
  with_server(() => {
    pair = new_pair()
    pair.teach_without_spaces()
    folder = pair.new_folder(["How to pay.txt"])
    expect pair.planned(folder) == ["es/How to pay.txt"]
    for (spaces, path) in [
      ("underscore", "es/How_to_pay.txt"),
      ("hyphen", "es/How-to-pay.txt"),
      ("keep", "es/How to pay.txt"),
    ] {
      pair.set_spaces(spaces)
      expect pair.planned(folder) == [path]
    }
  })
}

test "two paths that differ only by a space and its mark clash" {
  with_server(() => {
    pair = new_pair()
    pair.teach_without_spaces()
    folder = pair.new_folder(["a b.txt", "a-b.txt", "a_b.txt"])
    pair.set_spaces("underscore")
    held = `path_taken ["es/a_b.txt"]`
    expect pair.planned(folder) == [held, "es/a-b.txt", held]
  })
}

test "a client who takes no spaces can't be given an example with one" {
  with_server(() => {
    pair = new_pair()
    pair.set_spaces(each("underscore", "hyphen"))
    for (source, delivery) in [("Guide.docx", "Final files/Guide.docx"), ("a b.md", "a b.md")] {
      expect is_refused(pair.add_example(source, delivery), 409, "no_recipe")
    }
  })
}

test "examples that don't fit a new setting name no file, until they're retired or it's put back" {
  with_server(() => {
    pair = new_pair()
    taught = pair.teach(suffixed)
    folder = pair.new_folder(["How to pay.txt"])
    pair.set_spaces("underscore")
    expect pair.translator.get("{pair.url}/recipe").text_at("reason") == "no_recipe"
    expect pair.planned(folder) == ["no_recipe []"]

    pair.set_spaces("keep")
    expect pair.planned(folder) == ["How to pay_es.txt"]

    pair.set_spaces("underscore")
    for example in taught {
      expect pair.translator.patch(example, `{"active":false}`).status() == 200
    }

    pair.teach_underscores()
    expect pair.planned(folder) == ["How_to_pay_es.txt"]
    expect is_refused(pair.translator.patch(taught[1], `{"active":true}`), 409, "no_recipe")
  })
}

test "with examples that don't fit the setting, even a change that changes nothing is refused" {
  with_server(() => {
    pair = new_pair()
    taught = pair.teach(suffixed)
    pair.set_spaces("underscore")

    unchanged = pair.translator.patch(taught[0], `{"active":true}`)
    expect is_refused(unchanged, 409, "no_recipe")
    expect unchanged.text_at("message")
      == "no recipe explains both this and the active examples, so correct it or retire others"

    no_names = pair.set_names(`{}`)
    expect is_refused(no_names, 409, "no_recipe")
    expect no_names.text_at("message")
      == "no recipe explains the active examples with these names, so correct the names or retire examples"

    for example in taught {
      expect pair.translator.patch(example, `{"active":false}`).status() == 200
    }

    expect pair.set_names(`{}`).status() == 204
  })
}
