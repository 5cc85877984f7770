// These tests break each rule in `State.rules` on purpose. The routes never do, so nothing else
// would notice if a rule were weakened.
import ./naming/samples

// Tara translates for the client "c", whose account is Acme's.
fn with_one_client() -> State {
  var state = State {}
  state.clients.put("c", Private("c", Client {
    name: "Acme",
    translator_id: "tara",
    account_id: "acme",
  }))

  state.roles.put(("tara", "c"), :translator)
  state.roles.put(("acme", "c"), :client)
  state
}

fn State.allows(self, user_id: Str, make_edit: fn(edit State)) -> Bool {
  var after = copy self, tx = saved_state.fake_tx(user_id, Moment.epoch())
  make_edit(edit after)
  saved_state.run_rules(self, after, edit tx)
  tx.broken_rule is none
}

test "nobody gains a role with an existing client" {
  before = with_one_client()
  expect before.allows("eve", state => state.roles.put(("eve", "new"), :translator))
  expect not before.allows("eve", state => state.roles.put(("eve", "c"), :client))
  expect not before.allows("acme", state => state.roles.put(("acme", "c"), :translator))
}

fn put_example(edit state: State, owner: Str) {
  saved = SavedExample { example: samples.example("a", "b"), is_active: true }
  state.examples.put(("c", "e"), Private(owner, saved))
}

test "an example is one client's, and only their translator changes it" {
  before = with_one_client()
  expect before.allows("tara", state => put_example(edit state, "c"))
  expect not before.allows("tara", state => put_example(edit state, "other"))
  expect not before.allows(each("acme", "eve"), state => put_example(edit state, "c"))
}
