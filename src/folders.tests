import server/scenarios
import ./scenes { new_pair, take_on, with_server }

with scenarios

test "a folder is dated today, until the translator changes that" {
  with_server(() => {
    pair = new_pair()
    folder = pair.new_folder()
    expect pair.client.get("{pair.url}/folders").text_at("folders.0.date") == "2027-03-01"
    expect pair.client.patch(folder, `{"date":"2027-04-02"}`).status() == 403
    expect pair.translator.patch(folder, `{"date":"2027-04-02"}`).status() == 200
    expect pair.client.get("{pair.url}/folders").text_at("folders.0.date") == "2027-04-02"
    expect pair.client.delete(folder).status() == 403
  })
}

test "a folder needs target languages, with none repeated" {
  with_server(() => {
    pair = new_pair()
    for targets in [`[]`, `["de","de"]`] {
      body = `{"name":"a","source_language":"en","target_languages":` + targets + "}"
      expect pair.client.post("{pair.url}/folders", body).text_at("field") == "target_languages"
    }
  })
}

test "two clients of one translator can't reach each other's folders" {
  with_server(() => {
    acme = new_pair()
    bolt = take_on(acme.translator, "bolt")
    folder = acme.new_folder()
    expect bolt.client.get("{acme.url}/folders").status() == 404
    expect bolt.client.get("{bolt.url}/folders").int_at("folders.size") == 0
    expect bolt.translator.delete(folder.replace(acme.url, bolt.url)).status() == 404
  })
}
