// The stored data, and the rules that every change to it follows.
import time
import server/attachments { File }
import server/private_rows { Private }
import server/saved_state { Tx }
import server/store
import ./access
import ./naming/given { Details, Names }
import ./naming/language { Language }
import ./naming/paths { FilePath, Spaces }
import ./taken

pub type Label = Text where 1 <= it.size <= 200

pub type Role = translator | client

// One translator's dealings with one client. A company that hires two translators is two Clients.
pub data Client { name: Label, translator_id: Text, account_id: Text, spaces: Spaces = :keep }

// An example as it was given. examples.stet turns it into the facts that recipes see.
pub data PastFile {
  source: FilePath,
  source_language: Language,
  target_language: Language,
  date: time.Date,
}

pub data PastPair { facts: PastFile, delivery: FilePath }
pub data SavedExample { example: PastPair, details: Details = Map(), is_active: Bool }

pub type Languages = List<Language>
  where 1 <= it.size <= 50 and Set.of(it).size == it.size, "must be 1 to 50 different languages"

// One job: a folder of source files, each of which is wanted in every target language. `date` and
// `details` are what goes in its delivery paths.
pub data Folder {
  name: Label,
  source_language: Language,
  target_languages: Languages,
  date: time.Date,
  details: Details = Map(),
  delivered_at: Moment? = none,
}

pub data Source {
  file: File,
  translations: Map<Language, File> = Map(),
  chosen_paths: Map<Language, FilePath> = Map(),
}

// The client, the folder, the source's path and the language.
pub type DeliveredId = (Text, Text, Text, Text)

pub data Delivered { path: FilePath, file: File }

// By client and `paths.key`, so the store itself refuses to give two files one path.
pub data DeliveredIndexes { path: store.Index<(Text, Text)> }

pub DeliveredIndexes is store.Indexes<DeliveredId, Private<Delivered>> {
  fn add_keys(edit self, id: DeliveredId, stored: Private<Delivered>) {
    @path.add_unique((id.0, paths.key(stored.read_for_index(@path).path)))
  }
}

// Each `Private` row's owner is the id of the client that it's about.
pub type State {
  // By member and client.
  pub roles: store.Table<(Text, Text), Role> = store.Table(),
  pub clients: store.Table<Text, Private<Client>> = store.Table(),
  // By client.
  pub names: store.Table<Text, Private<Names>> = store.Table(),
  // By client and id.
  pub examples: store.Table<(Text, Text), Private<SavedExample>> = store.Table(),
  pub folders: store.Table<(Text, Text), Private<Folder>> = store.Table(),
  // By client, folder and path.
  pub sources: store.Table<(Text, Text, Text), Private<Source>> = store.Table(),
  pub delivered: store.Table<(
    Text,
    Text,
    Text,
    Text,
  ), Private<Delivered>, store.InMemory, DeliveredIndexes> = store.Table(),
}

pub State is store.Tables

pub const database = saved_state.Database<State>.new()

pub fn State.role(self, member_id: Str, client: Str) -> Role? { @roles.get((member_id, client)) }

pub fn State.has_delivery(self, client: Str, folder: Str) -> Bool {
  @delivered.count_under((client, folder)) > 0
}

pub State is saved_state.Stored {
  keeps_members = true
  keeps_files = true

  fn rules(before: State, after: State, edit tx: Tx) {
    // A new table won't compile until it's listed here.
    State { roles, clients, names, examples, folders, sources, delivered } = after

    roles_are_fixed = roles.all_changes(before.roles, ((_, client), _, role) => {
      role is none or not before.clients.has(client)
    })

    kept_roles_are_fixed =
      tx.keeps_rule("nobody gains a role with an existing client", roles_are_fixed)
    proved require kept_roles_are_fixed

    own_clients = clients.all_changes(before.clients, (client, old_row, _) => {
      old_row is none or before.role(tx.user_id, client) == :translator
    })

    kept_own_clients =
      tx.keeps_rule("only a client's translator changes their setting or drops them", own_clients)
    proved require kept_own_clients

    own_names = names.all_changes(before.names, (client, _, row) => {
      before.role(tx.user_id, client) == :translator and (row?.owner else client) == client
    })

    kept_own_names = tx.keeps_rule(
      "a list of names is one client's, and only their translator changes it",
      own_names,
    )
    proved require kept_own_names

    names_have_clients = clients.all_changes(before.clients, (client, _, _) => {
      clients.has(client) or not names.has(client)
    })

    kept_names_have_clients =
      tx.keeps_rule("a client's names go when they're dropped", names_have_clients)
    proved require kept_names_have_clients

    own_examples = examples.all_changes(before.examples, ((client, _), _, row) => {
      before.role(tx.user_id, client) == :translator and (row?.owner else client) == client
    })

    kept_own_examples = tx.keeps_rule(
      "an example is one client's, and only their translator changes it",
      own_examples,
    )
    proved require kept_own_examples

    own_folders = folders.all_changes(
      before.folders,
      ((client, _), _, _) => before.role(tx.user_id, client) is not none,
    )
    kept_own_folders =
      tx.keeps_rule("only a client and their translator change that client's folders", own_folders)
    proved require kept_own_folders

    own_sources = sources.all_changes(
      before.sources,
      ((client, _, _), _, _) => before.role(tx.user_id, client) is not none,
    )
    kept_own_sources =
      tx.keeps_rule("only a client and their translator change that client's files", own_sources)
    proved require kept_own_sources

    // An upload's hash is checked when it's saved, and this keeps it true afterward.
    same_text = sources.all_changes(before.sources, ((client, _, _), old_row, new_row) => {
      (some(old_source), some(new_source)) = (old_row, new_row) else return true
      viewer = access.writer_for(before, tx, client, :both) catch _ { return false }
      source = viewer.open(new_source)
      source.translations.is_empty() or source.file.sha256 == viewer.open(old_source).file.sha256
    })

    kept_same_text = tx.keeps_rule("a source's text doesn't change under a translation", same_text)
    proved require kept_same_text

    own_deliveries = delivered.all_changes(before.delivered, ((client, _, _, _), _, _) => {
      before.role(tx.user_id, client) == :translator
    })

    kept_own_deliveries =
      tx.keeps_rule("only a client's translator delivers to them", own_deliveries)
    proved require kept_own_deliveries

    is_whole = delivered.all_changes(before.delivered, ((client, folder, _, _), _, _) => {
      not before.has_delivery(client, folder) or not after.has_delivery(client, folder)
    })

    kept_is_whole =
      tx.keeps_rule("a delivery is made in one change, and only removed as a whole", is_whole)
    proved require kept_is_whole

    // Or a delivery that was complete would lack a source that came later.
    is_closed = sources.all_changes(
      before.sources,
      ((client, folder, _), _, _) => not after.has_delivery(client, folder),
    )
    kept_is_closed = tx.keeps_rule("a delivered folder's files don't change", is_closed)
    proved require kept_is_closed

    // The index refuses two files at one path, but it can't see that one is inside another.
    is_apart = delivered.all_changes(before.delivered, ((client, _, _, _), _, row) => {
      stored = row else return true
      viewer = access.writer_for(before, tx, client, :translator) catch _ { return false }
      not taken.is_nested(delivered, client, paths.key(viewer.open(stored).path))
    })

    kept_is_apart = tx.keeps_rule("no delivered file is where another's folder is", is_apart)
    proved require kept_is_apart

    // The proofs stop at what a recipe spells, and can't tell that composing it adds no space.
    is_as_wanted = delivered.all_changes(before.delivered, ((client, _, _, _), _, row) => {
      stored = row else return true
      viewer = access.writer_for(before, tx, client, :translator) catch _ { return false }
      not viewer.open(stored).path.has(' ')
        or (clients.get(client) is some(owner) and viewer.open(owner).spaces == :keep)
    })

    tx.guard_rule("a client who takes no spaces isn't given a path with one", is_as_wanted)
  }
}
