// The routes by which a translator takes on a client, or drops one.
import error
import json { Json }
import server/http { Created, Reply, Request, Response, SignedIn }
import server/members { Members }
import server/private_rows { Private }
import server/verbs { Verbs }
import ./access { Viewer }
import ./naming/paths { Spaces }
import ./state { Client, database, Label, Role, State }

const max_clients = 1_000
const page_size = 100

pub fn add_routes(edit router: http.Router<Text>) {
  router.write("POST /clients", create)
  router.read("GET /clients", list)
  router.write("DELETE /clients/:client", delete)
}

pub spec fn spaces_of(state: State, viewer: Viewer) -> Spaces? {
  viewer.sees(state.clients.row(viewer.client()))?.spaces
}

pub fn load(state: State, viewer: Viewer) -> Client {
  claim spaces_of(state, viewer) == result.spaces

  viewer.open(state.clients.get(viewer.client()) else panic("a role is removed with its client"))
}

data ClientView is Json { id: Text, name: Text, translator: Text, account: Text, your_role: Role }

fn view(id: Str, client: Client, your_role: Role, everyone: Members) -> ClientView {
  translator = account_name(everyone, client.translator_id)
  account = account_name(everyone, client.account_id)
  ClientView { id, name: client.name, translator, account, your_role }
}

fn account_name(everyone: Members, id: Str) -> Text {
  everyone.get(id)?.name else panic("accounts are never removed")
}

// `account` is the name that the client signed up with.
data NewClient is Json { name: Label, account: Label }

fn create(caller: SignedIn<Text>, request: Request, new: NewClient) -> Response {
  database.write(request, caller, (state, tx) => {
    account = error.check_field("account", tx.members.by_name(new.account), "hasn't signed up")
    error.check(account.id != tx.user_id, "you can't be your own client")
    if state.roles.all().under(tx.user_id).values().count(role => role is :translator)
        >= max_clients {
      fail error.conflict("a translator has at most {max_clients} clients", code: "too_many")
    }

    id = tx.new_id()
    client = Client { name: new.name, translator_id: tx.user_id, account_id: account.id }
    state.clients.insert(id, Private(id, client))
    state.roles.insert((tx.user_id, id), :translator)
    state.roles.insert((account.id, id), :client)
    Created(view(id, client, :translator, tx.members)).respond()
  })
}

data Cursor is http.Query { from: Text = "" }
data ClientPage is Json { clients: List<ClientView>, next: Text? }

fn list(caller: SignedIn<Text>, cursor: Cursor) -> ClientPage {
  // The members are read last, so that they include everyone whom the state names.
  state = database.state()
  everyone = database.members()
  page = state.roles.all().under(caller.id).page(cursor.from, page_size, ((_, id), role) => {
    view(id, load(state, access.viewer_for(state, caller, id, :both)), role, everyone)
  })

  ClientPage { clients: page.items, next: page.next }
}

fn delete(caller: SignedIn<Text>, request: Request, client: Str) -> Response {
  database.write(request, caller, (state, tx) => {
    viewer = access.writer_for(state, tx, client, :translator)
    if state.folders.count_under(client) > 0 {
      fail error.conflict("delete this client's folders first", code: "has_folders")
    }

    removed = load(state, viewer)
    state.roles.remove((removed.translator_id, client))
    state.roles.remove((removed.account_id, client))
    state.clients.remove(client)
    state.names.remove(client)
    _ = state.examples.remove_range(:under(client))
    http.empty(204)
  })
}
