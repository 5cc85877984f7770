// Who may do what. Handlers look inside rows only through a Viewer, which is for one client.
import error
import server/http
import server/private_rows { Private, Reader }
import server/saved_state { Tx }
import ./state { Role, State }

// Who a route is for.
pub type Audience = translator | both

pub check Viewer { reader: Reader }

// A stranger gets 404, as if the client didn't exist.
pub fn admit(state: State, member_id: Str, client: Str, audience: Audience) -> Viewer {
  claim succeeds
    == (state.role(member_id, client) is some(role) and (role is :translator or audience is :both))
  claim if succeeds { result.reader.owner == client }

  if error.found(state.role(member_id, client)) is :client and audience is :translator {
    fail error.forbidden("only the translator may do that", code: "translator_only")
  }

  Viewer { reader: private_rows.read_as(client) }
}

pub fn viewer_for(
  state: State,
  caller: http.SignedIn<Text>,
  client: Str,
  audience: Audience,
) -> Viewer {
  admit(state, caller.id, client, audience)
}

// Use this inside a change, so that a proof of the rules knows who the change is for.
pub fn writer_for(state: State, tx: Tx, client: Str, audience: Audience) -> Viewer {
  admit(state, tx.user_id, client, audience)
}

// The id of the client whose rows the viewer may read.
pub fn Viewer.client(self) -> Str { @reader.owner }

// What's in a row, for claims. It's none if there's no row, or if it's another client's.
pub spec fn Viewer.sees<T: Copy>(self, stored: Private<T>?) -> T? { (try stored).read(@reader) }

pub fn Viewer.open<T: Copy>(self, stored: Private<T>) -> T {
  claim stored.owner == @client()
  claim identical(@sees(stored), some(result))

  stored.read(@reader) else panic("a row is only looked up under its own client's id")
}
