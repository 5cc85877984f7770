// The routes for what a client wants in place of each space in a delivery path.
import json { Json }
import server/http { Request, Response, SignedIn }
import server/private_rows { Private }
import server/verbs { Verbs }
import ./access
import ./clients
import ./naming/paths { Spaces }
import ./state { Client, database }

pub fn add_routes(edit router: http.Router<Text>) {
  router.write("PUT /clients/:client/spaces", set)
  router.read("GET /clients/:client/spaces", show)
}

data Setting is Json { spaces: Spaces }

// The examples aren't checked. If no recipe fits them any more, the plans ask.
fn set(caller: SignedIn<Text>, request: Request, client: Str, new: Setting) -> Response {
  database.write(request, caller, (state, tx) => {
    viewer = access.writer_for(state, tx, client, :translator)
    changed = Client { ..clients.load(state, viewer), spaces: new.spaces }
    state.clients.put(client, Private(client, changed))
    http.empty(204)
  })
}

fn show(caller: SignedIn<Text>, request: Request, client: Str) -> Setting {
  database.read(request, state => {
    viewer = access.viewer_for(state, caller, client, :translator)
    Setting { spaces: clients.load(state, viewer).spaces }
  })
}
