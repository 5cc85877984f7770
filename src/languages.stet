// The routes for a client's own names for languages, such as "German" for de.
import error
import json { Json }
import server/http { Request, Response, SignedIn }
import server/private_rows { Private }
import server/verbs { Verbs }
import ./access { Viewer }
import ./examples
import ./naming/given { Names }
import ./naming/habits
import ./naming/language { Language }
import ./naming/recipe
import ./state { database, State }

pub fn add_routes(edit router: http.Router<Text>) {
  // The longest list takes 185 KB if its letters are sent decomposed and escaped.
  router.with(http.Options { max_body: 256 << 10 }, group => {
    group.write("PUT /clients/:client/languages", replace_names)
  })

  router.read("GET /clients/:client/languages", show)
}

// A client has no row until their list is first set.
pub spec fn stored(state: State, viewer: Viewer) -> Names {
  viewer.sees(state.names.row(viewer.client())) else Map()
}

pub fn load(state: State, viewer: Viewer) -> Names {
  claim identical(result, stored(state, viewer))

  viewer.open(state.names.get(viewer.client()) else return Map())
}

fn save(edit state: State, viewer: Viewer, names: Names) {
  // With these names, a recipe reproduces every active example, if there are any.
  claim identical(stored(state, viewer), names)
  claim if succeeds {
    examples.active(state, viewer).is_empty() or recipe.can_explain(examples.active(state, viewer))
  }

  // It's only refused if there's an active example, and no recipe or the search gives up.
  claim if fails { not examples.active(state, viewer).is_empty() }
  claim if fails and recipe.can_explain(examples.active(state, viewer)) {
    habits.learn(examples.active(state, viewer)) is :unknown(:too_many_recipes)
  }

  claim state.names.differs_only_at((old state).names, viewer.client())

  state.names.put(viewer.client(), Private(viewer.client(), names))
  examples.check_recipe(
    examples.active(state, viewer),
    if_none: "no recipe explains the active examples with these names, so correct the names or retire examples",
    if_too_many: "with these names the examples are too repetitive to check, so add a more varied example first or retire the repetitive ones",
  )
}

data NewNames is Json { names: Map<Language, Text> }

fn replace_names(caller: SignedIn<Text>, request: Request, client: Str, new: NewNames) -> Response {
  names = error.check_field(
    "names",
    given.read_names(new.names),
    "must be at most 200 names of 1 to 100 bytes, with no control character, slash, backslash or colon",
  )

  database.write(request, caller, (state, tx) => {
    viewer = access.writer_for(state, tx, client, :translator)
    save(edit state, viewer, names)
    http.empty(204)
  })
}

data NamesView is Json { names: Names }

fn show(caller: SignedIn<Text>, request: Request, client: Str) -> NamesView {
  database.read(request, state => {
    NamesView { names: load(state, access.viewer_for(state, caller, client, :translator)) }
  })
}
