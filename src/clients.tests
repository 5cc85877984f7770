import server/scenarios { kill, start }
import ./scenes { de_and_fr, four_names, is_refused, new_pair, sign_up, with_server }

with scenarios

test "a client is listed for both sides and nobody else, even after a crash" {
  with_server(() => {
    pair = new_pair()
    kill()
    start([])
    expect pair.translator.get("/clients").text_at("clients.0.your_role") == "translator"
    expect pair.client.get("/clients").text_at("clients.0.translator") == "tara"
    expect sign_up("eve").get("/clients").int_at("clients.size") == 0
  })
}

test "a client has to be someone else's account" {
  with_server(() => {
    tara = sign_up("tara")
    expect tara.post("/clients", `{"name":"Acme","account":"nobody"}`).status() == 400
    expect tara.post("/clients", `{"name":"Me","account":"tara"}`).status() == 400
  })
}

test "a translator can drop a client who has no folders" {
  with_server(() => {
    pair = new_pair()
    pair.teach_suffixes()
    expect pair.set_names(four_names).status() == 204
    folder = pair.new_folder(languages: de_and_fr)
    expect is_refused(pair.translator.delete(pair.url), 409, "has_folders")
    expect pair.translator.delete(folder).status() == 204
    expect pair.client.delete(pair.url).status() == 403
    expect pair.translator.delete(pair.url).status() == 204
    expect pair.client.get("/clients").int_at("clients.size") == 0
    expect pair.translator.get("{pair.url}/examples").status() == 404
    expect pair.translator.get("{pair.url}/languages").status() == 404
  })
}
