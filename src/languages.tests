import server/scenarios
import ./scenes { Pair, four_names, new_pair, sign_up, take_on, with_server }

with scenarios

fn Pair.names(self) -> Text { @translator.get("{@url}/languages").json_at("names") }

test "a client's list starts empty, and is replaced as a whole" {
  with_server(() => {
    acme = new_pair()
    bolt = take_on(acme.translator, "bolt")
    expect acme.translator.get("{acme.url}/languages").body == `{"names":{}}`
    expect acme.set_names(four_names).status() == 204
    expect acme.names() == four_names and bolt.names() == `{}`

    expect acme.set_names(`{"es":"Espan\u0303ol","es-419":"Español"}`).status() == 204
    expect acme.names() == `{"es":"Español","es-419":"Español"}`
    expect acme.set_names(`{}`).status() == 204 and acme.names() == `{}`
  })
}

test "the names are for the translator alone" {
  with_server(() => {
    pair = new_pair()
    for (other, status) in [(pair.client, 403), (sign_up("eve"), 404)] {
      expect other.get("{pair.url}/languages").status() == status
      expect Pair { ..pair, translator: other }.set_names(four_names).status() == status
    }

    expect pair.names() == `{}`
  })
}

// This many of the longest tags, which all have the same name.
fn many_names(count: Size, name: Str) -> Text {
  "\{" + List.filled_by(count, at => "\"yue-Hant-{at.zero_pad(3)}\":\"{name}\"").join(",") + "}"
}

test "a bad list gets 400 and changes nothing" {
  with_server(() => {
    pair = new_pair()
    expect pair.set_names(four_names).status() == 204
    for names in [
      `{"DE":"German"}`,
      `{"de":""}`,
      many_names(1, "x".repeat(101)),
      `{"de":"German/Deutsch"}`,
      `{"de":"German\n"}`,
      `{"de":49}`,
      many_names(201, "Cantonese"),
      `[]`,
      `null`,
    ] {
      expect (names, pair.set_names(names).status()) == (names, 400)
    }

    expect pair.translator.put("{pair.url}/languages", `{}`).status() == 400
    expect pair.names() == four_names
  })
}

test "the longest list is accepted, even if it's sent decomposed and escaped" {
  with_server(() => {
    pair = new_pair()
    expect pair.set_names(many_names(200, `\u03b9\u0308\u0301`.repeat(50))).status() == 204
    expect pair.names() == many_names(200, "\u{390}".repeat(50))
  })
}
