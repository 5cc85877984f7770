// These tests run the real server on a simulated network, disk and clock.
import json
import server/access_test { Customer }
import server/request_search
import server/scenarios
import ./scenes { de_and_fr, log_in, sign_up, take_on, with_server }

with scenarios

// A customer is a translator and one client. The next two tests find every route by themselves.
fn set_up_customer(name: Str) -> Customer {
  pair = take_on(sign_up(name), "{name}-client")

  // A leak is known by a word that has the other customer's name in it and that the caller didn't
  // send. So this recipe has the name as fixed text, and makes no new words from a source's name.
  for source in ["{name}.md", "Guide.md"] { _ = pair.add_example(source, "for_{name}/de/{source}") }
  names = json.object().put("de", "{name}-german").put("fr", "{name}-french").finish()
  expect pair.set_names(names).status() == 204
  pair.set_spaces("hyphen")
  folder = pair.new_folder(["{name}.md"], de_and_fr, is_translated: true)
  pair.choose_path(folder, "fr", "{name}.md", "chosen-by-{name}.md")
  pair.upload_source(folder, "draft.md", name)
  expect pair.client.delete("{folder}/sources/draft.md").status() == 204

  finished = pair.new_folder(["{name}.md"], de_and_fr, is_translated: true)
  pair.choose_path(finished, "fr", "{name}.md", "{name}.md")
  expect pair.deliver(finished).status() == 204
  expect pair.client.get("{finished}/delivery/{name}.md").status() == 200

  spare = log_in(name)
  Customer {
    people: [pair.translator, pair.client],
    leavers: [(spare, spare.new_request("POST", "/logout", ""))],
  }
}

test "each route keeps customers apart" {
  set_time_limit(5m)

  // A company may hire several translators, so any of them may name its account.
  access_test.run(with_server, set_up_customer, [:shared_input("POST /clients", "account")])
}

test "no sequence of requests breaks a rule" (seed: request_search.Seed) {
  set_time_limit(5m)
  request_search.run(with_server, seed, set_up_customer)
}
