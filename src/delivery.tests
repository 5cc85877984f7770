import json
import tasks
import server/scenarios { kill, power_loss, start }
import ./scenes {
  Pair, de_and_fr, four_names, is_refused, new_pair, order, suffixed, take_on, with_server,
}

with scenarios

fn taught_pair() -> Pair {
  pair = new_pair()
  pair.teach_suffixes()
  pair
}

// What the client gets by following the delivery's list, as "path: contents".
fn Pair.collect(self, folder: Str) -> List<Text> {
  listed = @client.get("{folder}/delivery")
  List.filled_by(listed.int_at("files.size"), at => {
    "{listed.text_at("files.{at}.path")}: {@client.get(listed.text_at("files.{at}.url")).body}"
  })
}

test "the client gets every file in every language, at the paths that they like" {
  with_server(() => {
    pair = taught_pair()
    folder = pair.new_folder(["Web/100% wool.md", "Faq.txt"], de_and_fr, is_translated: true)
    expect pair.client.get("{folder}/delivery").status() == 404
    expect pair.client.get("{folder}/delivery/Faq_de.txt").status() == 404
    expect pair.client.put("{folder}/delivery", "").status() == 403
    expect pair.deliver(folder).status() == 204

    power_loss()
    start([])
    expect pair.collect(folder) == [
      "Faq_de.txt: Faq.txt in de",
      "Faq_fr.txt: Faq.txt in fr",
      "Web/100% wool_de.md: Web/100% wool.md in de",
      "Web/100% wool_fr.md: Web/100% wool.md in fr",
    ]
    expect pair.client.get("{pair.new_folder(languages: de_and_fr)}/delivery/Faq_de.txt").status()
      == 404
  })
}

test "a path that no address can have isn't accepted" {
  with_server(() => {
    pair = taught_pair()
    folder = pair.new_folder(["a.md"], de_and_fr, is_translated: true)
    expect pair.translator.put("{folder}/paths/de/a.md", `{"path":"..;old/a.md"}`).status() == 400
  })
}

// Each of these means something in an address.
const marks: List<Text> = [".", ";", "%2e", "%2f", "?#", " ", "+&="]

test "whatever path is accepted, the client can collect the file at it" {
  set_time_limit(2m)
  first = each(marks)
  with_server(() => {
    pair = taught_pair()
    folder = pair.new_folder(["a.md"], de_and_fr, is_translated: true)
    var wanted: List<Text> = ["a_de.md: a.md in de", "a_fr.md: a.md in fr"]
    for at, rest in marks.flat_map(second => marks.map(third => second + third)) {
      pair.upload_source(folder, "{at}.md", "source")
      pair.translate(folder, "{at}.md", de_and_fr)
      chosen = "{at}/{first}{rest}x/a"
      body = json.object().put("path", chosen).finish()
      status = pair.translator.put("{folder}/paths/de/{at}.md", body).status()
      expect status == 204 or (status == 400 and chosen.contains(".;"))
      wanted.push("{if status == 204 { chosen } else { "{at}_de.md" }}: {at}.md in de")
      wanted.push("{at}_fr.md: {at}.md in fr")
    }

    expect pair.deliver(folder).status() == 204
    expect pair.collect(folder) == wanted.sorted()
  })
}

test "nothing is delivered while a question is open or a translation is missing" {
  with_server(() => {
    pair = new_pair()
    _ = pair.add_example("Guide.docx", "Guide_de.docx")
    folder = pair.new_folder(languages: de_and_fr)
    expect is_refused(pair.deliver(folder), 409, "no_sources")

    pair.upload_source(folder, "Terms.docx", "source")
    pair.translate(folder, "Terms.docx", de_and_fr)
    expect is_refused(pair.deliver(folder), 409, "open_questions")

    _ = pair.add_example("Terms.docx", "Terms_fr.docx", "fr")
    _ = pair.translator.delete("{folder}/translations/fr/Terms.docx")
    expect is_refused(pair.deliver(folder), 409, "untranslated")
    expect pair.client.get("{folder}/delivery/Terms_de.docx").status() == 404
  })
}

test "a delivery doesn't change afterward" {
  with_server(() => {
    pair = taught_pair()
    folder = pair.new_folder(["a.md"], de_and_fr, is_translated: true)
    _ = pair.deliver(folder)
    before = pair.client.get("{folder}/delivery").body

    for refused in [
      pair.client.put("{folder}/sources/b.md", "late", :text),
      pair.translator.put("{folder}/translations/de/a.md", "better", :text),
      pair.translator.delete("{folder}/translations/de/a.md"),
      pair.translator.put("{folder}/paths/de/a.md", `{"path":"b.md"}`),
      pair.translator.patch(folder, `{"date":"2027-04-02"}`),
    ] {
      expect is_refused(refused, 409, "delivered")
    }

    id = pair.translator.get("{pair.url}/examples").text_at("examples.0.id")
    expect pair.translator.delete("{pair.url}/examples/{id}").status() == 204
    expect pair.deliver(folder).status() == 204
    expect pair.client.get("{folder}/delivery").body == before
  })
}

test "a path is taken until the folder that has it is deleted, but only for that client" {
  with_server(() => {
    acme = taught_pair()
    first = acme.new_folder(["News/May.md"], de_and_fr, is_translated: true)
    _ = acme.deliver(first)

    second = acme.new_folder(["a.md"], de_and_fr, is_translated: true)
    for taken in ["News/May_de.md", "news/MAY_DE.md", "News", "News/May_de.md/a"] {
      acme.choose_path(second, "de", "a.md", taken)
      expect acme.translator.get("{second}/plan").text_at("files.0.question.reason") == "path_taken"
      expect is_refused(acme.deliver(second), 409, "open_questions")
    }

    bolt = take_on(acme.translator, "bolt")
    bolt.teach_suffixes()
    expect bolt.deliver(bolt.new_folder(["News/May.md"], de_and_fr, is_translated: true)).status()
      == 204

    expect acme.translator.delete(first).status() == 204
    expect acme.client.get("{first}/delivery/News/May_de.md").status() == 404
    expect acme.deliver(second).status() == 204
  })
}

test "of two clashing folders that are delivered at once, one is held" {
  with_server(() => {
    pair = taught_pair()
    both = [
      pair.new_folder(["a.md"], de_and_fr, is_translated: true),
      pair.new_folder(["b.md"], de_and_fr, is_translated: true),
    ]
    pair.choose_path(both[1], "de", "b.md", each("A_de.md", "a_de.md/b.md"))
    statuses = simulate(only: [], () => tasks.map_index(2, i => pair.deliver(both[i]).status()))
    expect statuses.sorted() == [204, 409]
  })
}

test "a source that comes during a delivery either stops it or is refused" {
  with_server(() => {
    pair = taught_pair()
    folder = pair.new_folder(["a.md"], de_and_fr, is_translated: true)
    statuses = simulate(only: [], () => tasks.map_index(2, i => {
      if i == 0 { return pair.deliver(folder).status() }
      pair.client.put("{folder}/sources/b.md", "late", :text).status()
    }))

    expect statuses.sorted() == [204, 409]
  })
}

test "whatever fails, a folder is delivered whole or not at all" {
  with_server(() => {
    pair = taught_pair()
    folder = pair.new_folder(["a.md"], de_and_fr, is_translated: true)
    replies = simulate(() => tasks.map_index(2, _ => pair.deliver(folder)))

    if not replies.any(reply => reply.end is :status(204)) {
      expect pair.client.get("{folder}/delivery/a_de.md").status()
        == pair.client.get("{folder}/delivery/a_fr.md").status()
      expect pair.deliver(folder).status() == 204
    }

    expect pair.collect(folder) == ["a_de.md: a.md in de", "a_fr.md: a.md in fr"]
  })
}

// Its recipe is {detail order}/{target name:upper}/{stem}{.ext}.
fn pair_with_orders_and_names() -> Pair {
  pair = new_pair()
  expect pair.set_names(four_names).status() == 204
  _ = pair.teach(
    ["PO4411/GERMAN/Guide.docx", "PO5520/FRENCH/Price list.xlsx", "B-77/ITALIAN/Terms of use.pdf"],
    ["PO4411", "PO5520", "B-77"],
  )

  pair
}

const renamed = four_names.replace("Spanish", "Español")

test "a delivery keeps the details and names that it was saved with" {
  with_server(() => {
    pair = pair_with_orders_and_names()
    folder = pair.new_folder(["Menu.txt"], details: order(".."), is_translated: true)
    expect pair.planned(folder) == ["invalid_path []"]
    expect pair.set_details(folder, order("PO6003")).status() == 200
    expect pair.deliver(folder).status() == 204
    before = pair.client.get("{folder}/delivery").body

    expect is_refused(pair.set_details(folder, order("PO6004")), 409, "delivered")
    expect pair.set_names(renamed).status() == 204

    power_loss()
    start([])
    expect pair.client.get("{folder}/delivery").body == before
    expect pair.collect(folder) == ["PO6003/SPANISH/Menu.txt: Menu.txt in es"]
    expect pair.planned(pair.new_folder(["Menu.txt"], details: order("PO6004")))
      == ["PO6004/ESPAÑOL/Menu.txt"]
  })
}

test "a delivery never uses a detail or a name that was replaced before it was saved" {
  is_name = each(false, true)
  with_server(() => {
    pair = pair_with_orders_and_names()
    folder = pair.new_folder(["Menu.txt"], details: order("PO6003"), is_translated: true)
    replies = simulate(only: [], () => tasks.map_index(2, i => {
      if i == 0 { return pair.deliver(folder) }
      _ = if is_name { pair.set_names(renamed) } else { pair.set_details(folder, order("PO6004")) }
      pair.client.get("{folder}/delivery")
    }))

    if replies[0].status() != 204 {
      expect is_refused(replies[0], 409, "plan_changed")
      expect pair.deliver(folder).status() == 204
    }

    // Only a delivery that was there once the change had its reply can have come before it.
    new_path = if is_name { "PO6003/ESPAÑOL/Menu.txt" } else { "PO6004/SPANISH/Menu.txt" }
    path = pair.client.get("{folder}/delivery").text_at("files.0.path")
    expect path == new_path or (path == "PO6003/SPANISH/Menu.txt" and replies[1].status() == 200)
  })
}

test "a delivery has marks for spaces, and the sources keep their own paths" {
  with_server(() => {
    pair = new_pair()
    pair.teach_underscores()
    folder =
      pair.new_folder(["How to pay.txt", "Sign-up form.txt", "Wine  list.txt"], is_translated: true)
    expect pair.deliver(folder).status() == 204
    expect pair.collect(folder) == [
      "How_to_pay_es.txt: How to pay.txt in es",
      "Sign-up_form_es.txt: Sign-up form.txt in es",
      "Wine__list_es.txt: Wine  list.txt in es",
    ]

    expect pair.client.get("{folder}/delivery").text_at("files.0.source") == "How to pay.txt"
    expect pair.client.get("{folder}/sources").text_at("sources.0.path") == "How to pay.txt"
    expect pair.client.get("{folder}/sources/How%20to%20pay.txt").body == "How to pay.txt in en"
    expect pair.client.get("{folder}/sources/How_to_pay.txt").status() == 404
    expect pair.translator.get("{folder}/translations/es/How%20to%20pay.txt").status() == 200

    kill()
    start([])
    expect pair.spaces() == "underscore"
    expect pair.planned(pair.new_folder(["Opening hours.txt"])) == ["Opening_hours_es.txt"]
  })
}

test "a chosen path gets the present mark, and is remembered as it was typed" {
  with_server(() => {
    pair = new_pair()
    folder = pair.new_folder(["Menu.txt"], is_translated: true)
    pair.choose_path(folder, "es", "Menu.txt", "Final files/Menu es.txt")
    pair.set_spaces("underscore")
    expect pair.planned(folder) == ["Final_files/Menu_es.txt"]
    expect pair.translator.get("{folder}/plan").json_at("files.0.chosen_by_hand") == "true"

    pair.choose_path(folder, "es", "Menu.txt", "Final files/Our menu.txt")
    expect pair.translator.put("{folder}/paths/es/Menu.txt", `{"path":"Final /a.txt"}`).status()
      == 400
    expect pair.planned(folder) == ["Final_files/Our_menu.txt"]
    pair.set_spaces("keep")
    expect pair.planned(folder) == ["Final files/Our menu.txt"]

    pair.set_spaces("hyphen")
    expect pair.deliver(folder).status() == 204
    expect pair.collect(folder) == ["Final-files/Our-menu.txt: Menu.txt in es"]
  })
}

test "an earlier delivery keeps its paths, and holds just the files that would now get them" {
  with_server(() => {
    pair = new_pair()
    pair.teach_without_spaces()
    first = pair.new_folder(["a b.md", "c_d.md"], is_translated: true)
    expect pair.deliver(first).status() == 204

    pair.set_spaces("underscore")
    expect pair.deliver(first).status() == 204
    expect pair.collect(first) == ["es/a b.md: a b.md in es", "es/c_d.md: c_d.md in es"]

    second = pair.new_folder(["a b.md", "c d.md", "e.md"], is_translated: true)
    pair.choose_path(second, "es", "e.md", "ES/c d.md/e f")
    expect pair.planned(second)
      == ["es/a_b.md", `path_taken ["es/c_d.md"]`, `path_taken ["ES/c_d.md/e_f"]`]
    expect pair.translator.delete(first).status() == 204
  })
}

test "a delivery never uses a setting for spaces that was replaced before it was saved" {
  is_chosen = each(false, true)
  with_server(() => {
    pair = new_pair()
    folder = pair.new_folder(["a b.md"], is_translated: true)
    if is_chosen {
      pair.choose_path(folder, "es", "a b.md", "es/a b.md")
    } else {
      pair.teach_without_spaces()
    }

    replies = simulate(only: [], () => tasks.map_index(2, i => {
      if i == 0 { return pair.deliver(folder) }
      pair.set_spaces("hyphen")
      pair.client.get("{folder}/delivery")
    }))

    if replies[0].status() != 204 {
      expect is_refused(replies[0], 409, "plan_changed")
      expect pair.deliver(folder).status() == 204
    }

    path = pair.client.get("{folder}/delivery").text_at("files.0.path")
    expect path == "es/a-b.md" or (path == "es/a b.md" and replies[1].status() == 200)
  })
}

test "a delivered file is listed once, and can be downloaded by its path in any case" {
  with_server(() => {
    pair = new_pair()
    _ = pair.teach(suffixed)
    folder = pair.new_folder(["Menu.txt"])
    expect pair.translator.put("{folder}/translations/es/Menu.txt", "Sopa", :text).status() == 204
    expect pair.deliver(folder).status() == 204
    expect pair.collect(folder) == ["Menu_es.txt: Sopa"]

    download = pair.client.get("{folder}/delivery/MENU_ES.TXT")
    expect download.status() == 200 and download.body == "Sopa"
  })
}
