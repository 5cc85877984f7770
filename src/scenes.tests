// Steps that the routes' tests share. They run the real server on a simulated network and disk.
import json
import server/scenarios { TestClient, anonymous, as_user }

pub fn sign_up(name: Str) -> TestClient { enter("/join", name) }

pub fn log_in(name: Str) -> TestClient { enter("/login", name) }

fn enter(route: Str, name: Str) -> TestClient {
  as_user(name).with_login(anonymous().post(route, "name={name}&password={name}+password", :form))
}

// A translator, one of their clients, and the address of what they share.
pub data Pair { translator: TestClient, client: TestClient, url: Text }

pub fn take_on(translator: TestClient, name: Str) -> Pair {
  client = sign_up(name)
  reply = translator.post("/clients", json.object().put("name", name).put("account", name).finish())
  Pair { translator, client, url: "/clients/{reply.text_at("id")}" }
}

pub fn new_pair() -> Pair { take_on(sign_up("tara"), "acme") }
