import json
import system
import server/http { Anyone, NoLimit, Request, Response }
import server/members
import server/saved_state
import server/scenarios { anonymous, as_user, kill, start }
import server/verbs { Verbs }
import ./main
import ./scenes { is_refused, sign_up, with_server }

with scenarios

fn send(route: Str, name: Str, password: Str = "a long password") -> scenarios.Reply {
  anonymous()
    .post(route, "name={name.percent_encode()}&password={password.percent_encode()}", :form)
}

test "nobody can join under a name that passes for another's by a letter outside ASCII" {
  with_server(() => {
    _ = sign_up("tara")
    for name in ["t\u{430}ra", "\u{ff54}ara", "Zoë"] {
      refused = send("/join", name)
      expect is_refused(refused, 400, "bad_name") and refused.text_at("message").contains("ASCII")
      expect send("/login", name).status() == 401
    }
  })
}

test "a name with any character outside ASCII is refused, in a form or in JSON" (chars: [Char; 8]) {
  with_server(() => {
    // The Kelvin sign is a K once it's composed, and the last two are spaces that could be trimmed.
    for char in chars[..] + ['\u{212a}', '\u{301}', '\u{a0}', '\u{3000}'] {
      if Int(char) < 128 { continue }
      for name in ["{char}tara", "ta{char}ra", "tara{char}"] {
        body = json.object().put("name", name).put("password", "a long password").finish()
        expect is_refused(send("/join", name), 400, "bad_name")
          and is_refused(anonymous().post("/join", body), 400, "bad_name")
      }
    }
  })
}

test "a password, and the names of clients and folders, may have any letters" {
  with_server(() => {
    password = "très long mot de passe"
    expect send("/join", "Tara.Lee_2", password).text_at("name") == "Tara.Lee_2"
    tara = as_user("tara").with_login(send("/login", "Tara.Lee_2", password))
    _ = sign_up("acme")
    client = tara.post("/clients", `{"name":"Müller GmbH","account":"acme"}`)
    expect client.text_at("name") == "Müller GmbH"

    folder = `{"name":"Frühling","source_language":"en","target_languages":["de"]}`
    expect tara.post("/clients/{client.text_at("id")}/folders", folder).text_at("name")
      == "Frühling"
  })
}

fn either_server() -> u8 {
  if Env.get("ANY_NAME") != "yes" { return main.main() }
  serve_any_name() catch _ { return 1 }
  0
}

// Saves accounts as earlier versions did.
fn serve_any_name() {
  with saved_state.Store = database.open(saved_state.Options {}) {
    http.serve(
      "127.0.0.1",
      8090,
      http.Config {},
      request => members.identify_caller(request, database.members()),
      http.coded_errors,
      router => router.with(members.slow, group => group.write("POST /join", join_by_any_name)),
      store: database.upkeep(),
    )
  }
}

fn join_by_any_name(_: Anyone<NoLimit>, request: Request) -> Response {
  members.sign_up_by_name(request, database)
}

test "an older account whose name isn't ASCII still logs in, and can be taken on" {
  scenarios.run(either_server, settings: ["ANY_NAME=yes"], () => {
    expect send("/join", "Zoë").status() == 200
    kill()
    start(["ANY_NAME=no"])
    expect is_refused(send("/join", "Zoë"), 400, "bad_name")

    zoe = as_user("zoe").with_login(send("/login", "Zoë"))
    expect sign_up("tara").post("/clients", `{"name":"Zoë","account":"Zoë"}`).status() == 201
    expect zoe.get("/clients").text_at("clients.0.account") == "Zoë"
  })
}
