// The routes for a client's past examples, and for what's learned from them.
import error
import json { Json }
import time
import server/http { Created, Reply, Request, Response, SignedIn }
import server/private_rows { Private }
import server/verbs { Verbs }
import ./access { Viewer }
import ./clients
import ./inputs
import ./languages
import ./naming/given { DetailKey, Details }
import ./naming/habits { Reason }
import ./naming/language { Language }
import ./naming/recipe { Example, Facts }
import ./state { database, PastFile, PastPair, SavedExample, State }
import ./styles { Style }

const max_examples = 200

pub fn add_routes(edit router: http.Router<Text>) {
  router.write("POST /clients/:client/examples", create)
  router.read("GET /clients/:client/examples", list)
  router.write("PATCH /clients/:client/examples/:id", change)
  router.write("DELETE /clients/:client/examples/:id", delete)
  router.read("GET /clients/:client/recipe", show_recipe)
}

// Recipes aren't stored. They're learned from these at each use, so they can't be out of date.
pub fn active(state: State, viewer: Viewer) -> List<Example> {
  claim are_active(result, state, viewer)

  only_active(load(state, viewer), styles.load(state, viewer))
}

// The list has each of this client's active examples, and no retired one or other client's. They
// have the client's present names for their languages, and present setting for spaces.
pub spec fn are_active(examples: [Example], state: State, viewer: Viewer) -> Bool {
  (every example in examples {
    any id: Text { active_at(state, viewer, id) == example }
  })
    and every id: Text {
      if active_at(state, viewer, id) is some(example) { examples.has(example) }
    }
}

pub proof fn equal_are_active(
  loaded: List<Example>,
  others: List<Example>,
  state: State,
  viewer: Viewer,
) {
  require are_active(loaded, state, viewer) and loaded == others
  claim are_active(others, state, viewer)
}

// This is the spec for `example_of` and `Style.facts_for`, so it calls neither.
spec fn active_at(state: State, viewer: Viewer, id: Str) -> Example? {
  saved = try viewer.sees(state.examples.row((viewer.client(), id)))
  if not saved.is_active { return none }
  past = saved.example.file
  facts = Facts {
    source: past.source,
    source_language: past.source_language,
    target_language: past.target_language,
    date: past.date,
    details: saved.details,
    source_name: languages.stored(state, viewer).get(past.source_language),
    target_name: languages.stored(state, viewer).get(past.target_language),
    spaces: try clients.spaces_of(state, viewer),
  }

  Example { facts, delivery: saved.example.delivery }
}

fn only_active(saved: [SavedExample], style: Style) -> List<Example> {
  saved.filter(row => row.is_active).map(row => example_of(row, style))
}

fn example_of(saved: SavedExample, style: Style) -> Example {
  PastFile { source, source_language, target_language, date } = saved.example.file
  facts = style.facts_for(source, source_language, target_language, date, saved.details)
  Example { facts, delivery: saved.example.delivery }
}

// The client's examples, retired or not, in the order of their ids.
pub fn load(state: State, viewer: Viewer) -> List<SavedExample> {
  spec keys = state.examples.keys_in(:under(viewer.client()))
  claim result.size == keys.size and every at, key in keys {
    identical(viewer.sees(state.examples.row(key)), some(result[at]))
  }

  claim every saved in result {
    any id: Text {
      viewer.sees(state.examples.row((viewer.client(), id))) == saved
    }
  }

  claim every id: Text {
    if viewer.sees(state.examples.row((viewer.client(), id))) is some(saved) { result.has(saved) }
  }

  ids = state.examples.keys_in(:under(viewer.client()))
  ids.map(key => viewer.open(state.examples.get(key) else panic("its key was just listed")))
}

fn save(edit state: State, viewer: Viewer, id: Str, saved: SavedExample) {
  // Retiring is never refused. An active one is only if there's no recipe, or the search gives up.
  claim if fails { saved.is_active }
  claim if fails and recipe.can_explain(active(state, viewer)) {
    habits.learn(active(state, viewer)) is :unknown(:too_many_recipes)
  }

  // A recipe reproduces it and every other active example.
  claim if succeeds and saved.is_active {
    active_at(state, viewer, id) is some(example)
      and active(state, viewer).has(example)
      and recipe.can_explain(active(state, viewer))
  }

  claim state.examples.row((viewer.client(), id)) == Private(viewer.client(), saved)
  claim state.examples.differs_only_at((old state).examples, (viewer.client(), id))

  state.examples.put((viewer.client(), id), Private(viewer.client(), saved))
  if not saved.is_active { return }

  check_recipe(
    active(state, viewer),
    if_none: "no recipe explains both this and the active examples, so correct it or retire others",
    if_too_many: "the examples are too repetitive to check, so add a more varied example first or retire the repetitive ones",
  )
  prove active_at(state, viewer, id) is some(example) and active(state, viewer).has(example)
}

// Refuses a change that leaves these examples active, unless the search finds a recipe for them or
// there are none. The caller words the two refusals, since it knows what was changed.
pub fn check_recipe(examples: [Example], if_none: error.Sentence, if_too_many: error.Sentence) {
  match habits.learn(examples) {
    :learned(_, _) | :unknown(:no_examples) => {}
    :unknown(:too_many_recipes) => fail error.conflict(if_too_many, code: "too_many_recipes")
    :unknown(_) => fail error.conflict(if_none, code: "no_recipe")
  }
}

data ExampleView is Json {
  id: Text,
  source: Text,
  delivery: Text,
  source_language: Text,
  target_language: Text,
  date: time.Date,
  details: Details,
  active: Bool,
}

fn view(id: Str, saved: SavedExample) -> ExampleView {
  PastPair { file: PastFile { source, source_language, target_language, date }, delivery } =
    saved.example
  ExampleView {
    id,
    source,
    delivery,
    source_language,
    target_language,
    date,
    details: saved.details,
    active: saved.is_active,
  }
}

data NewExample is Json {
  source: Text,
  delivery: Text,
  source_language: Language,
  target_language: Language,
  date: time.Date,
  details: Map<DetailKey, Text> = Map(),
}

fn create(caller: SignedIn<Text>, request: Request, client: Str, new: NewExample) -> Response {
  NewExample { source_language, target_language, date, .. } = new
  source = inputs.path_in_field("source", new.source)
  delivery = inputs.path_in_field("delivery", new.delivery)
  details = inputs.details_in_field(new.details)
  file = PastFile { source, source_language, target_language, date }
  saved = SavedExample { example: PastPair { file, delivery }, details, is_active: true }

  database.write(request, caller, (state, tx) => {
    viewer = access.writer_for(state, tx, client, :translator)
    if state.examples.count_under(client) >= max_examples {
      fail error.conflict("a client has at most {max_examples} examples", code: "too_many")
    }

    id = tx.new_id()
    save(edit state, viewer, id, saved)
    Created(view(id, saved)).respond()
  })
}

data ExampleList is Json { examples: List<ExampleView> }

fn list(caller: SignedIn<Text>, request: Request, client: Str) -> ExampleList {
  database.read(request, state => {
    viewer = access.viewer_for(state, caller, client, :translator)
    rows = state.examples.all().under(client)
    ExampleList { examples: rows.map(row => view(row.key().1, viewer.open(row.value()))) }
  })
}

data ExampleChanges { active: Bool?, details: Map<DetailKey, Text>? }
ExampleChanges is Json { null_is_none = false }

fn change(
  caller: SignedIn<Text>,
  request: Request,
  client: Str,
  id: Str,
  changes: ExampleChanges,
) -> Response {
  error.check(
    changes.active is not none or changes.details is not none,
    "send active, details or both",
  )
  details = changes.details.map(sent => inputs.details_in_field(sent))
  database.write(request, caller, (state, tx) => {
    viewer = access.writer_for(state, tx, client, :translator)
    var saved = viewer.open(error.found(state.examples.get((client, id))))
    saved.is_active = changes.active else saved.is_active
    saved.details = details else saved.details
    save(edit state, viewer, id, saved)
    http.json_of(200, view(id, saved))
  })
}

fn delete(caller: SignedIn<Text>, request: Request, client: Str, id: Str) -> Response {
  database.write(request, caller, (state, tx) => {
    _ = access.writer_for(state, tx, client, :translator)
    if not state.examples.has((client, id)) { fail error.not_found() }
    state.examples.remove((client, id))
    http.empty(204)
  })
}

// It has either the plainest of the surviving recipes, or why there's none.
data RecipeView is Json { recipe: Text? = none, reason: Reason? = none, advice: Text? = none }

fn show_recipe(caller: SignedIn<Text>, request: Request, client: Str) -> RecipeView {
  database.read(request, state => {
    match habits.learn(active(state, access.viewer_for(state, caller, client, :translator))) {
      :learned(recipes, _) => RecipeView { recipe: recipe.describe(recipes.plainest) }
      :unknown(reason) => RecipeView { reason, advice: reason.advice }
    }
  })
}
