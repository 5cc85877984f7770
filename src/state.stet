// The stored data, and the rules that every change to it follows.
import server/private_rows { Private }
import server/saved_state { Tx }
import server/store
import ./naming/recipe { Example }

pub type Label = Text where 1 <= it.size <= 200

pub type Role = translator | client

// One translator's dealings with one client. A company that hires two translators is two Clients.
pub data Client { name: Label, translator_id: Text, account_id: Text }

pub data SavedExample { example: Example, is_active: Bool }

// Each `Private` row's owner is the id of the client that it's about.
pub type State {
  // By member and client.
  pub roles: store.Table<(Text, Text), Role> = store.Table(),
  pub clients: store.Table<Text, Private<Client>> = store.Table(),
  // By client and id.
  pub examples: store.Table<(Text, Text), Private<SavedExample>> = store.Table(),
}

pub State is store.Tables

pub const database = saved_state.Database<State>.new()

pub fn State.role(self, member_id: Str, client: Str) -> Role? { @roles.get((member_id, client)) }

pub State is saved_state.Stored {
  keeps_members = true

  fn rules(before: State, after: State, edit tx: Tx) {
    // A new table won't compile until it's listed here.
    State { roles, clients: _, examples } = after

    roles_are_fixed = roles.all_changes(before.roles, ((_, client), _, role) => {
      role is none or not before.clients.has(client)
    })

    tx.guard_rule("nobody gains a role with an existing client", roles_are_fixed)

    own_examples = examples.all_changes(before.examples, ((client, _), _, row) => {
      before.role(tx.user_id, client) == :translator and (row?.owner else client) == client
    })

    tx.guard_rule("an example is one client's, and only their translator changes it", own_examples)
  }
}
