import server/scenarios
import ./scenes { bad_details, longest_details, new_pair, sign_up, take_on, with_server }

with scenarios

test "a folder is dated today, until the translator changes that" {
  with_server(() => {
    pair = new_pair()
    folder = pair.new_folder(day: none)
    expect pair.client.get("{pair.url}/folders").text_at("folders.0.date") == "2027-03-01"
    expect pair.client.patch(folder, `{"date":"2027-04-02"}`).status() == 403
    expect pair.translator.patch(folder, `{"date":"2027-04-02"}`).status() == 200
    expect pair.client.get("{pair.url}/folders").text_at("folders.0.date") == "2027-04-02"
    expect pair.client.delete(folder).status() == 403
  })
}

test "a folder needs target languages, with none repeated" {
  with_server(() => {
    pair = new_pair()
    expect pair.add_folder([]).text_at("field") == "target_languages"
    expect pair.add_folder(["de", "de"]).text_at("field") == "target_languages"
  })
}

test "two clients of one translator can't reach each other's folders" {
  with_server(() => {
    acme = new_pair()
    bolt = take_on(acme.translator, "bolt")
    folder = acme.new_folder()
    expect bolt.client.get("{acme.url}/folders").status() == 404
    expect bolt.client.get("{bolt.url}/folders").int_at("folders.size") == 0
    expect bolt.translator.delete(folder.replace(acme.url, bolt.url)).status() == 404
  })
}

test "a client gives a folder its details, and only the translator changes them" {
  with_server(() => {
    pair = new_pair()
    _ = pair.new_folder()
    added = pair.add_folder(details: `{"order":"PO4411","project":"Ze\u0301ro"}`)
    expect added.json_at("details") == `{"order":"PO4411","project":"Zéro"}`

    folder = "{pair.url}/folders/{added.text_at("id")}"
    expect pair.client.patch(folder, `{"details":{}}`).status() == 403
    expect sign_up("eve").patch(folder, `{"details":{}}`).status() == 404
    listed = pair.client.get("{pair.url}/folders")
    expect listed.json_at("folders.0.details") == `{}`
    expect listed.json_at("folders.1.details") == added.json_at("details")
  })
}

test "new details replace the whole set, and what a change leaves out stays" {
  with_server(() => {
    pair = new_pair()
    folder = pair.new_folder(details: `{"order":"PO1"}`)
    for (body, date, details) in [
      (`{"details":{"project":"Alps"}}`, "2027-01-09", `{"project":"Alps"}`),
      (`{"date":"2027-04-02"}`, "2027-04-02", `{"project":"Alps"}`),
      (`{"date":"2027-05-03","details":{}}`, "2027-05-03", `{}`),
    ] {
      reply = pair.translator.patch(folder, body)
      expect reply.text_at("date") == date and reply.json_at("details") == details
      expect pair.client.get("{pair.url}/folders").json_at("folders.0") == reply.body
    }
  })
}

test "bad details or an empty change get 400, and change no folder" {
  with_server(() => {
    pair = new_pair()
    added = pair.add_folder(details: longest_details(8))
    expect added.status() == 201 and added.json_at("details") == longest_details(8)
    folder = "{pair.url}/folders/{added.text_at("id")}"
    before = pair.client.get("{pair.url}/folders").body

    for details in bad_details() {
      expect (details, pair.add_folder(details: details).status()) == (details, 400)
      expect (details, pair.set_details(folder, details).status()) == (details, 400)
    }

    for body in [
      `{}`,
      `{"date":null}`,
      `{"date":null,"details":{}}`,
      `{"date":"2027-04-02","details":{"a":""}}`,
    ] {
      expect pair.translator.patch(folder, body).status() == 400
    }

    expect pair.client.get("{pair.url}/folders").body == before
  })
}
