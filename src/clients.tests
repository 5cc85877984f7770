import server/scenarios { kill, start }
import ./scenes { new_pair, sign_up, take_on, with_server }

with scenarios

test "each client starts with keep, and has a setting of their own that outlasts a crash" {
  with_server(() => {
    acme = new_pair()
    bolt = take_on(acme.translator, "bolt")
    expect acme.translator.get("{acme.url}/spaces").body == `{"spaces":"keep"}`
    for spaces in ["underscore", "hyphen", "keep"] {
      acme.set_spaces(spaces)
      kill()
      start([])
      expect acme.spaces() == spaces and bolt.spaces() == "keep"
    }
  })
}

test "a bad setting gets 400 and changes nothing" {
  with_server(() => {
    pair = new_pair()
    pair.set_spaces("hyphen")
    for body in [
      `{}`,
      `{"spaces":"_"}`,
      `{"spaces":"Underscore"}`,
      `{"spaces":null}`,
      `{"spaces":0}`,
      `{"spaces":["keep"]}`,
      `{"spaces":{"keep":[]}}`,
      `{"spaces":{"keep":null}}`,
      `{"spaces":"keep","tabs":"keep"}`,
      `{"spaces":"keep","spaces":"underscore"}`,
      `["keep"]`,
      `"keep"`,
      "",
    ] {
      expect (body, pair.translator.put("{pair.url}/spaces", body).status()) == (body, 400)
    }

    expect pair.spaces() == "hyphen"
  })
}

test "the setting is for the translator alone" {
  with_server(() => {
    pair = new_pair()
    for (other, status) in [(pair.client, 403), (sign_up("eve"), 404)] {
      expect other.get("{pair.url}/spaces").status() == status
      expect other.put("{pair.url}/spaces", `{"spaces":"hyphen"}`).status() == status
    }

    expect pair.spaces() == "keep"
  })
}

test "the setting goes when the client is dropped" {
  with_server(() => {
    pair = new_pair()
    pair.set_spaces("hyphen")
    expect pair.translator.delete(pair.url).status() == 204
    expect pair.translator.get("{pair.url}/spaces").status() == 404

    id = pair.translator.post("/clients", `{"name":"Acme","account":"acme"}`).text_at("id")
    expect pair.translator.get("/clients/{id}/spaces").text_at("spaces") == "keep"
  })
}
