// These tests break each rule in `State.rules` on purpose. The routes never do, so nothing else
// would notice if a rule were weakened.
import server/attachments { fake_file }
import ./naming/samples

// Tara translates for the client "c", whose account is Acme's.
fn with_one_client() -> State {
  var state = State {}
  state.clients.put("c", Private("c", Client {
    name: "Acme",
    translator_id: "tara",
    account_id: "acme",
  }))

  state.roles.put(("tara", "c"), :translator)
  state.roles.put(("acme", "c"), :client)
  state
}

fn State.allows(self, user_id: Str, make_edit: fn(edit State)) -> Bool {
  var after = copy self, tx = saved_state.fake_tx(user_id, Moment.epoch())
  make_edit(edit after)
  saved_state.run_rules(self, after, edit tx)
  tx.broken_rule is none
}

test "nobody gains a role with an existing client" {
  before = with_one_client()
  expect before.allows("eve", state => state.roles.put(("eve", "new"), :translator))
  expect not before.allows("eve", state => state.roles.put(("eve", "c"), :client))
  expect not before.allows("acme", state => state.roles.put(("acme", "c"), :translator))
}

fn set_spaces(edit state: State, spaces: Spaces) {
  client = Client { name: "Acme", translator_id: "tara", account_id: "acme", spaces }
  state.clients.put("c", Private("c", client))
}

test "only a client's translator changes their setting or drops them" {
  before = with_one_client()
  (user, is_allowed) = each(("tara", true), ("acme", false), ("eve", false))
  expect before.allows(user, state => set_spaces(edit state, :hyphen)) == is_allowed
  expect before.allows(user, state => state.clients.remove("c")) == is_allowed
}

fn put_names(edit state: State, owner: Str) { state.names.put("c", Private(owner, Names())) }

test "a list of names is one client's, and only their translator changes it" {
  before = with_one_client()
  expect before.allows("tara", state => put_names(edit state, "c"))
  expect not before.allows("tara", state => put_names(edit state, "other"))
  expect not before.allows(each("acme", "eve"), state => put_names(edit state, "c"))
}

test "a client's names go when they're dropped" {
  var before = with_one_client()
  put_names(edit before, "c")
  expect not before.allows("tara", state => state.clients.remove("c"))
  expect before.allows("tara", state => {
    state.clients.remove("c")
    state.names.remove("c")
  })
}

fn put_example(edit state: State, owner: Str) {
  date = samples.file("a").date
  file = PastFile { source: "a", source_language: "en", target_language: "de", date }
  saved = SavedExample { example: PastPair { file, delivery: "b" }, is_active: true }
  state.examples.put(("c", "e"), Private(owner, saved))
}

test "an example is one client's, and only their translator changes it" {
  before = with_one_client()
  expect before.allows("tara", state => put_example(edit state, "c"))
  expect not before.allows("tara", state => put_example(edit state, "other"))
  expect not before.allows(each("acme", "eve"), state => put_example(edit state, "c"))
}

test "only a client and their translator change that client's folders and files" {
  folder = Folder {
    name: "Spring",
    source_language: "en",
    target_languages: ["de"],
    date: samples.file("a").date,
  }

  before = with_one_client()
  (user, is_allowed) = each(("tara", true), ("acme", true), ("eve", false))
  expect before.allows(user, state => state.folders.put(("c", "f"), Private("c", folder)))
    == is_allowed

  source = Private("c", Source { file: fake_file() })
  expect before.allows(user, state => state.sources.put(("c", "f", "a"), source)) == is_allowed
}

fn put_source(edit state: State, text: Str, is_translated: Bool) {
  var source = Source { file: fake_file(text) }
  if is_translated { source.translations["de"] = fake_file() }
  state.sources.put(("c", "f", "a"), Private("c", source))
}

test "a source's text doesn't change under a translation" {
  var before = with_one_client()
  put_source(edit before, "old", is_translated: each(false, true))
  expect before.allows("tara", state => put_source(edit state, "old", is_translated: true))
  expect before.allows("tara", state => put_source(edit state, "new", is_translated: false))
  expect not before.allows("tara", state => put_source(edit state, "new", is_translated: true))
}

fn deliver(edit state: State, source: Str, path: FilePath) {
  state.delivered.put(("c", "f", source, "de"), Private("c", Delivered { path, file: fake_file() }))
}

test "only a client's translator delivers to them" {
  expect with_one_client().allows("tara", state => deliver(edit state, "a", "a_de"))
  expect not with_one_client()
    .allows(each("acme", "eve"), state => deliver(edit state, "a", "a_de"))
}

test "a delivery is made in one change, and only removed as a whole" {
  var before = with_one_client()
  deliver(edit before, "a", "a_de")
  deliver(edit before, "b", "b_de")
  expect not before.allows("tara", state => deliver(edit state, "c", "c_de"))
  expect not before.allows("tara", state => deliver(edit state, "a", "moved"))
  expect not before.allows("tara", state => state.delivered.remove(("c", "f", "a", "de")))
  expect before.allows("tara", state => { _ = state.delivered.remove_range(:under(("c", "f"))) })
}

test "the store itself won't give two of a client's files one path" {
  var state = with_one_client()
  deliver(edit state, "a", "Web/a_de.md")
  again = Delivered { path: each("Web/a_de.md", "WEB/A_DE.md"), file: fake_file() }
  expect state.delivered.has_conflict(("c", "other folder", "b", "fr"), Private("c", again))
  expect not state.delivered.has_conflict(("other", "f", "a", "de"), Private("other", again))
}

test "no delivered file is where another's folder is" {
  var before = with_one_client()
  deliver(edit before, "a", "Web/a_de.md")
  (path, is_allowed) = each(
    ("web", false),
    ("Web/A_de.md/b", false),
    ("Web/a_de.md/b/c", false),
    ("Web/a_de", true),
    ("Web/b_de.md", true),
    ("Website", true),
  )

  later = Private("c", Delivered { path: FilePath(path), file: fake_file() })
  expect before.allows("tara", state => state.delivered.put(("c", "later", "b", "de"), later))
    == is_allowed
  expect is_allowed == with_one_client().allows("tara", state => {
    deliver(edit state, "a", "Web/a_de.md")
    deliver(edit state, "b", FilePath(path))
  })
}

test "a client who takes no spaces isn't given a path with one" {
  spaces = each(Spaces.all)
  var before = with_one_client()
  set_spaces(edit before, spaces)
  expect before.allows("tara", state => deliver(edit state, "a b", "a_b\u{a0}c"))
  expect before.allows("tara", state => deliver(edit state, "a", each("a b", "a b/c")))
    == (spaces == :keep)

  // What they were given earlier stays, and can be deleted.
  deliver(edit before, "a", "a b")
  expect before.allows("tara", state => set_spaces(edit state, :hyphen))
  expect before.allows("tara", state => state.delivered.remove(("c", "f", "a", "de")))
}

test "a delivered folder's files don't change" {
  source = Private("c", Source { file: fake_file() })
  var before = with_one_client()
  before.sources.put(("c", "f", "a"), source)
  deliver(edit before, "a", "a_de")

  expect not before.allows("acme", state => state.sources.put(("c", "f", "b"), source))
  expect not before.allows("tara", state => state.sources.remove(("c", "f", "a")))
  expect before.allows("acme", state => state.sources.put(("c", "next", "a"), source))
  expect before.allows("tara", state => {
    state.sources.remove(("c", "f", "a"))
    state.delivered.remove(("c", "f", "a", "de"))
  })
}
