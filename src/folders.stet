// The routes for a client's source folders.
import error
import json { Json }
import time
import server/http { Created, Reply, Request, Response, SignedIn }
import server/private_rows { Private }
import server/verbs { Verbs }
import ./access { Viewer }
import ./inputs
import ./naming/given { DetailKey, Details }
import ./naming/language { Language }
import ./state { database, Folder, Label, Languages, State }

const max_folders = 2_000

// For a route that saves or removes all of a folder's files, which can take over a second. Unless a
// route has a time limit of its own, its change is stopped by then. The whole request may use 40
// times `cpu`.
pub const whole_folder = http.Options { time_limit: 1m, cpu: 1s }

pub fn add_routes(edit router: http.Router<Text>) {
  router.write("POST /clients/:client/folders", create)
  router.read("GET /clients/:client/folders", list)
  router.write("PATCH /clients/:client/folders/:folder", change)
  router.with(whole_folder, group => group.write("DELETE /clients/:client/folders/:folder", delete))
}

pub spec fn stored(state: State, viewer: Viewer, id: Str) -> Folder? {
  viewer.sees(state.folders.row((viewer.client(), id)))
}

pub spec fn is_open(state: State, viewer: Viewer, id: Str) -> Bool {
  stored(state, viewer, id) is not none and not state.has_delivery(viewer.client(), id)
}

pub fn find(state: State, viewer: Viewer, id: Str) -> Folder {
  claim if succeeds {
    stored(state, viewer, id) == result
  } else {
    stored(state, viewer, id) is none
  }

  viewer.open(error.found(state.folders.get((viewer.client(), id))))
}

pub fn find_undelivered(state: State, viewer: Viewer, id: Str) -> Folder {
  folder = find(state, viewer, id)
  if state.has_delivery(viewer.client(), id) {
    fail error.conflict("this folder has been delivered", code: "delivered")
  }

  folder
}

pub fn save(edit state: State, viewer: Viewer, id: Str, folder: Folder) {
  state.folders.put((viewer.client(), id), Private(viewer.client(), folder))
}

data FolderView is Json {
  id: Text,
  name: Text,
  source_language: Language,
  target_languages: Languages,
  date: time.Date,
  details: Details,
  delivered_at: Moment?,
}

fn view(id: Str, folder: Folder) -> FolderView {
  Folder { name, source_language, target_languages, date, details, delivered_at } = folder
  FolderView { id, name, source_language, target_languages, date, details, delivered_at }
}

data NewFolder is Json {
  name: Label,
  source_language: Language,
  target_languages: Languages,
  date: time.Date?,
  details: Map<DetailKey, Text> = Map(),
}

fn create(caller: SignedIn<Text>, request: Request, client: Str, new: NewFolder) -> Response {
  details = inputs.details_in_field(new.details)
  database.write(request, caller, (state, tx) => {
    viewer = access.writer_for(state, tx, client, :both)
    if state.folders.count_under(client) >= max_folders {
      fail error.conflict("a client has at most {max_folders} folders", code: "too_many")
    }

    NewFolder { name, source_language, target_languages, date, .. } = new
    folder = Folder {
      name,
      source_language,
      target_languages,
      date: date else time.date(tx.now),
      details,
    }

    id = tx.new_id()
    save(edit state, viewer, id, folder)
    Created(view(id, folder)).respond()
  })
}

data FolderList is Json { folders: List<FolderView> }

fn list(caller: SignedIn<Text>, request: Request, client: Str) -> FolderList {
  database.read(request, state => {
    viewer = access.viewer_for(state, caller, client, :both)
    rows = state.folders.all().under(client)
    FolderList { folders: rows.map(row => view(row.key().1, viewer.open(row.value()))) }
  })
}

data FolderChanges { date: time.Date?, details: Map<DetailKey, Text>? }
FolderChanges is Json { null_is_none = false }

fn change(
  caller: SignedIn<Text>,
  request: Request,
  client: Str,
  folder: Str,
  changes: FolderChanges,
) -> Response {
  error.check(changes.date is not none or changes.details is not none, "send date, details or both")
  details = changes.details.map(sent => inputs.details_in_field(sent))
  database.write(request, caller, (state, tx) => {
    viewer = access.writer_for(state, tx, client, :translator)
    found = find_undelivered(state, viewer, folder)
    changed = Folder {
      ..found,
      date: changes.date else found.date,
      details: details else found.details,
    }

    save(edit state, viewer, folder, changed)
    http.json_of(200, view(folder, changed))
  })
}

fn delete(caller: SignedIn<Text>, request: Request, client: Str, folder: Str) -> Response {
  database.write(request, caller, (state, tx) => {
    _ = find(state, access.writer_for(state, tx, client, :translator), folder)
    state.folders.remove((client, folder))
    _ = state.sources.remove_range(:under((client, folder)))
    _ = state.delivered.remove_range(:under((client, folder)))
    http.empty(204)
  })
}
