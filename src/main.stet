// A delivery store that learns how each of a translator's clients names its files.
// NOTES.md lists the rules that must always hold, and README.md says what checks each.

import cores
import settings
import system
import server/account
import server/auth
import server/config
import server/http
import server/members
import server/private_rows { Private }
import server/saved_state
import server/slots
import server/store
import ./access
import ./accounts
import ./clients
import ./delivery
import ./examples
import ./files
import ./folders
import ./isolation
import ./languages
import ./naming/given { Names }
import ./plan
import ./spaces
import ./state { database, SavedExample }

// A client's rows can only be read for that client or their translator.
claim never uses private_rows.read_as except [access.admit]

// Nobody signs up under a name that isn't ASCII, since it could pass for someone else's.
claim before members.sign_up_and_log_in(_, login, _, _) { login.name.is_ascii() }
claim never uses account.sign_up_with_rules except [members.sign_up_and_log_in]

// A plan can take seconds and much memory, so no route makes one without waiting for a slot.
claim before plan.make(_, _, _) inside slots.run_when_free { true }

// Only the function that looks for an example's recipe puts one in the table.
claim before store.Table<(Text, Text), Private<SavedExample>>.put(_, _, _) inside examples.save {
  true
}

// The same goes for a client's names, which change what the examples' recipes spell.
claim before store.Table<Text, Private<Names>>.put(_, _, _) inside languages.save { true }

fn add_routes(edit router: http.Router<Text>) {
  accounts.add_routes(edit router)
  clients.add_routes(edit router)
  spaces.add_routes(edit router)
  languages.add_routes(edit router)
  examples.add_routes(edit router)
  folders.add_routes(edit router)
  files.add_routes(edit router)
  plan.add_routes(edit router)
  delivery.add_routes(edit router)
  router.health("/healthz", () => true)
}

fn sign_in(request: http.SignInRequest) -> auth.SignIn<Text> {
  members.identify_caller(request, database.members())
}

// HOSTS lists the names that the server answers to, and DATA is the folder for its data.
pub fn main() {
  system.private_file_modes()  // so that this machine's other users can't read what it saves
  host = settings.host("HOST") else "127.0.0.1"
  port = settings.port("PORT") else 8080

  http_config = http.Config { max_body: 65_536, logged_params: ["client", "folder"] }

  // Check the settings first, since opening the data may upgrade it, and that can't be undone.
  http_config.validate(host)
  with saved_state.Store = database.open(saved_state.Options { files: files.quota }) {
    // Up to four cores serve requests. They share what's provided above, and each has its own
    // copy of anything that's created inside this call.
    cores.each(config.core_count(port), _ => {
      http.serve(
        host,
        port,
        http_config,
        sign_in,
        http.coded_errors,
        add_routes,
        store: database.upkeep(),
      )
    })
  }
}
