import tasks
import unicode
import server/scenarios
import ./scenes {
  Pair, bad_details, is_refused, longest_details, new_pair, order, take_on, with_server,
}

with scenarios

fn Pair.recipe(self) -> Text { @translator.get("{@url}/recipe").text_at("recipe") }

test "each client's recipe comes from their own examples" {
  with_server(() => {
    acme = new_pair()
    bolt = take_on(acme.translator, "bolt")
    acme.teach_suffixes()
    expect bolt.translator.get("{bolt.url}/recipe").text_at("reason") == "no_examples"

    expect bolt.add_example("Guide.docx", "DE/guide.docx").status() == 201
    expect acme.recipe() == `{folders}{stem}_{target}{.ext}`
    expect bolt.recipe() == `{target:upper}/{stem:lower}{.ext}`
  })
}

test "an example that contradicts another is refused until that one is retired" {
  with_server(() => {
    pair = new_pair()
    first = "{pair.url}/examples/{pair.add_example("Faq.md", "Faq_de.md").text_at("id")}"
    expect is_refused(pair.add_example("News.md", "de/News.md"), 409, "no_recipe")
    expect pair.translator.get("{pair.url}/examples").int_at("examples.size") == 1

    expect pair.translator.patch(first, `{"active":false}`).status() == 200
    expect pair.add_example("News.md", "de/News.md").status() == 201
    expect pair.recipe() == `{target}/{stem}{.ext}`
    expect pair.translator.patch(first, `{"active":true}`).status() == 409

    expect pair.translator.delete(first).status() == 204
    expect pair.translator.delete(first).status() == 404
  })
}

test "of two contradictory examples that are sent at once, one is kept" {
  with_server(() => {
    pair = new_pair()
    statuses =
      simulate(only: [], () => tasks.map_index(2, i => pair.add_example("a", "b{i}").status()))
    expect statuses.sorted() == [201, 409]
  })
}

test "examples are for the translator alone" {
  with_server(() => {
    pair = new_pair()
    id = pair.add_example("Faq.md", "Faq_de.md").text_at("id")
    expect pair.client.get("{pair.url}/examples").status() == 403
    expect pair.client.get("{pair.url}/recipe").status() == 403
    expect pair.client.patch("{pair.url}/examples/{id}", `{"active":false}`).status() == 403
    expect pair.client.delete("{pair.url}/examples/{id}").status() == 403
    expect Pair { ..pair, translator: pair.client }.add_example("a", "b").status() == 403
  })
}

test "a bad path or language is refused by its field's name" {
  with_server(() => {
    pair = new_pair()
    expect pair.add_example("a", "../a").text_at("field") == "delivery"
    expect pair.add_example("a", "a", "German").text_at("field") == "target_language"
  })
}

test "a long Korean name from a Mac can be an example" {
  with_server(() => {
    name = unicode.nfd("한글".repeat(15) + ".hwp")
    expect new_pair().add_example(name, name).status() == 201
  })
}

// Alone, an example that delivers this source at this path is too repetitive to search.
const repetitive_source = "a_a_a_a_a_a_a_a.a"
const repetitive_path = "a_".repeat(100) + "a"

test "an example that's too repetitive to check is refused, and so is one that contradicts it" {
  with_server(() => {
    pair = new_pair()
    for delivery in [repetitive_path, "a_".repeat(100) + "b"] {
      reply = pair.add_example(repetitive_source, delivery)
      expect is_refused(reply, 409, "too_many_recipes")
      expect reply.contains("add a more varied example first or retire the repetitive ones")
    }

    expect pair.translator.get("{pair.url}/examples").int_at("examples.size") == 0
    expect pair.translator.get("{pair.url}/recipe").text_at("reason") == "no_examples"
  })
}

fn Pair.set_active(self, id: Str, is_active: Bool) -> scenarios.Reply {
  @translator.patch("{@url}/examples/{id}", "\{\"active\":{is_active}}")
}

test "a repetitive example can always be retired, but only restored beside a varied one" {
  with_server(() => {
    pair = new_pair()
    first = pair.add_example("Guide.docx", repetitive_path, "fr", "2025-11-20")
    second = pair.add_example(repetitive_source, repetitive_path)
    expect first.status() == 201 and second.status() == 201
    (varied, repetitive) = (first.text_at("id"), second.text_at("id"))

    expect pair.set_active(varied, false).status() == 200
    expect pair.translator.get("{pair.url}/recipe").text_at("reason") == "too_many_recipes"
    expect pair.set_active(repetitive, false).status() == 200
    expect is_refused(pair.set_active(repetitive, true), 409, "too_many_recipes")
    expect pair.translator.get("{pair.url}/examples").json_at("examples.1.active") == "false"

    expect pair.set_active(varied, true).status() == 200
    expect pair.set_active(repetitive, true).status() == 200
    expect pair.translator.delete("{pair.url}/examples/{varied}").status() == 204
  })
}

test "an example's details can be replaced, and what a change leaves out stays" {
  with_server(() => {
    pair = new_pair()
    expect pair.add_example("Faq.md", "Faq_de.md").json_at("details") == `{}`
    added = pair.add_example("News.md", "News_de.md", details: `{"order":"PO1"}`)
    expect added.json_at("details") == `{"order":"PO1"}`

    for (body, active, details) in [
      (`{"details":{"project":"Ze\u0301ro"}}`, "true", `{"project":"Zéro"}`),
      (`{"active":false}`, "false", `{"project":"Zéro"}`),
      (`{"details":{"order":"PO2"}}`, "false", `{"order":"PO2"}`),
      (`{"active":true,"details":{}}`, "true", `{}`),
    ] {
      reply = pair.translator.patch("{pair.url}/examples/{added.text_at("id")}", body)
      expect reply.json_at("active") == active and reply.json_at("details") == details
      expect pair.translator.get("{pair.url}/examples").json_at("examples.1") == reply.body
    }
  })
}

test "bad details or an empty change get 400, and change no example" {
  with_server(() => {
    pair = new_pair()
    added = pair.add_example("Faq.md", "Faq_de.md", details: longest_details(8))
    expect added.status() == 201 and added.json_at("details") == longest_details(8)
    example = "{pair.url}/examples/{added.text_at("id")}"
    before = pair.translator.get("{pair.url}/examples").body

    for details in bad_details() {
      expect (details, pair.add_example("Faq.md", "Faq_de.md", details: details).status())
        == (details, 400)
      expect (details, pair.set_details(example, details).status()) == (details, 400)
    }

    for body in [
      `{}`,
      `{"active":null}`,
      `{"active":null,"details":{}}`,
      `{"active":false,"details":{"a":""}}`,
    ] {
      expect pair.translator.patch(example, body).status() == 400
    }

    expect pair.client.patch(example, `{"details":{}}`).status() == 403
    expect pair.translator.get("{pair.url}/examples").body == before
  })
}

test "details that no recipe could explain are refused, unless the example is retired" {
  with_server(() => {
    pair = new_pair()
    guide = pair.teach_orders()[0]
    expect pair.recipe() == `{detail order}_{stem}_{target}{.ext}`

    before = pair.translator.get("{pair.url}/examples").body
    for details in [order("PO9"), `{}`, `{"job":"PO4411"}`] {
      expect is_refused(pair.set_details(guide, details), 409, "no_recipe")
      expect pair.translator.get("{pair.url}/examples").body == before
    }

    expect pair.translator.patch(guide, `{"active":false,"details":{"order":"PO9"}}`).status()
      == 200
    expect is_refused(pair.translator.patch(guide, `{"active":true}`), 409, "no_recipe")
    expect pair.set_details(guide, order("PO10")).status() == 200
    expect pair.translator.patch(guide, `{"active":true,"details":{"order":"PO4411"}}`).status()
      == 200
    expect pair.translator.get("{pair.url}/examples").body == before
  })
}

test "details that make an example too repetitive to check are refused" {
  with_server(() => {
    pair = new_pair()
    added = pair.add_example("Guide.docx", "x".repeat(200) + "/" + "x".repeat(200))
    expect added.status() == 201
    example = "{pair.url}/examples/{added.text_at("id")}"
    details = `{"a":"x","b":"x","c":"x","d":"x","e":"x","f":"x","g":"x","h":"x"}`
    expect is_refused(pair.set_details(example, details), 409, "too_many_recipes")
    expect pair.translator.get("{pair.url}/examples").json_at("examples.0") == added.body
  })
}

test "a retired example counts toward the limit until it's deleted" {
  set_time_limit(2m)
  with_server(() => {
    pair = new_pair()
    ids = List.filled_by(200, _ => pair.add_example("Guide.docx", "Guide_de.docx").text_at("id"))
    expect pair.set_active(ids[0], false).status() == 200
    expect is_refused(pair.add_example("Guide.docx", "Guide_de.docx"), 409, "too_many")

    expect pair.translator.delete("{pair.url}/examples/{ids[0]}").status() == 204
    expect pair.add_example("Guide.docx", "Guide_de.docx").status() == 201
  })
}
