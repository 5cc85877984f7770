// These tests run the real server on a simulated network, disk and clock.
import json
import server/access_test { Customer }
import server/request_search
import server/scenarios { kill, start }
import ./scenes {
  de_and_fr, four_names, is_refused, log_in, new_pair, sign_up, take_on, with_server,
}

with scenarios

// A customer is a translator and one client. The next two tests find every route by themselves.
fn set_up_customer(name: Str) -> Customer {
  pair = take_on(sign_up(name), "{name}-client")

  // A leak is known by a word that has the other customer's name in it and that the caller didn't
  // send. So this recipe has the name as fixed text, and makes no new words from a source's name.
  for source in ["{name}.md", "Guide.md"] { _ = pair.add_example(source, "for_{name}/de/{source}") }
  names = json.object().put("de", "{name}-german").put("fr", "{name}-french").finish()
  expect pair.set_names(names).status() == 204
  pair.set_spaces("hyphen")
  folder = pair.new_folder(["{name}.md"], de_and_fr, is_translated: true)
  pair.choose_path(folder, "fr", "{name}.md", "chosen-by-{name}.md")
  pair.upload_source(folder, "draft.md", name)
  expect pair.client.delete("{folder}/sources/draft.md").status() == 204

  finished = pair.new_folder(["{name}.md"], de_and_fr, is_translated: true)
  pair.choose_path(finished, "fr", "{name}.md", "{name}.md")
  expect pair.deliver(finished).status() == 204
  expect pair.client.get("{finished}/delivery/{name}.md").status() == 200

  spare = log_in(name)
  Customer {
    people: [pair.translator, pair.client],
    leavers: [(spare, spare.new_request("POST", "/logout", ""))],
  }
}

test "each route keeps customers apart" {
  set_time_limit(5m)

  // A company may hire several translators, so any of them may name its account.
  access_test.run(with_server, set_up_customer, [:shared_input("POST /clients", "account")])
}

test "no sequence of requests breaks a rule" (seed: request_search.Seed) {
  set_time_limit(5m)
  request_search.run(with_server, seed, set_up_customer)
}

test "a client is listed for both sides and nobody else, even after a crash" {
  with_server(() => {
    pair = new_pair()
    kill()
    start([])
    expect pair.translator.get("/clients").text_at("clients.0.your_role") == "translator"
    expect pair.client.get("/clients").text_at("clients.0.translator") == "tara"
    expect sign_up("eve").get("/clients").int_at("clients.size") == 0
  })
}

test "a client has to be someone else's account" {
  with_server(() => {
    tara = sign_up("tara")
    expect tara.post("/clients", `{"name":"Acme","account":"nobody"}`).status() == 400
    expect tara.post("/clients", `{"name":"Me","account":"tara"}`).status() == 400
  })
}

test "a translator can drop a client who has no folders" {
  with_server(() => {
    pair = new_pair()
    pair.teach_suffixes()
    expect pair.set_names(four_names).status() == 204
    folder = pair.new_folder(languages: de_and_fr)
    expect is_refused(pair.translator.delete(pair.url), 409, "has_folders")
    expect pair.translator.delete(folder).status() == 204
    expect pair.client.delete(pair.url).status() == 403
    expect pair.translator.delete(pair.url).status() == 204
    expect pair.client.get("/clients").int_at("clients.size") == 0
    expect pair.translator.get("{pair.url}/examples").status() == 404
    expect pair.translator.get("{pair.url}/languages").status() == 404
  })
}
