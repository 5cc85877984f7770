// The stored data, and the rules that every change to it follows.
part state_rules

import time
import server/attachments { File }
import server/private_rows { Private }
import server/saved_state { Tx }
import server/store
import ./access
import ./naming/given { Details, Names }
import ./naming/language { Language }
import ./naming/paths { FilePath, Spaces }
import ./taken

pub type Label = Text where 1 <= it.size <= 200

pub type Role = translator | client

// One translator's dealings with one client. A company that hires two translators is two Clients.
pub data Client { name: Label, translator_id: Text, account_id: Text, spaces: Spaces = :keep }

// A past source file as it was given. examples.stet adds what else the recipes need to know.
pub data PastFile {
  source: FilePath,
  source_language: Language,
  target_language: Language,
  date: time.Date,
}

pub data PastPair { file: PastFile, delivery: FilePath }
pub PastPair is store.Row { file as "facts" }

// One flat record would do, but examples are already saved in these three layers. Flattening them
// would take an upgrade of every row, which an earlier build couldn't read.
pub data SavedExample { example: PastPair, details: Details = Map(), is_active: Bool }

pub type Languages = List<Language>
  where 1 <= it.size <= 50 and Set.of(it).size == it.size, "must be 1 to 50 different languages"

// One job: a folder of source files, each of which is wanted in every target language. `date` and
// `details` are what goes in its delivery paths.
pub data Folder {
  name: Label,
  source_language: Language,
  target_languages: Languages,
  date: time.Date,
  details: Details = Map(),
  delivered_at: Moment? = none,
}

pub data Source {
  file: File,
  translations: Map<Language, File> = Map(),
  chosen_paths: Map<Language, FilePath> = Map(),
}

// The client, the folder, the source's path and the language.
pub type DeliveredId = (Text, Text, Text, Text)

pub data Delivered { path: FilePath, file: File }

// By client and `paths.key`, so the store itself refuses to give two files one path.
pub data DeliveredIndexes { path: store.Index<(Text, Text)> }

pub DeliveredIndexes is store.Indexes<DeliveredId, Private<Delivered>> {
  fn add_keys(edit self, id: DeliveredId, stored: Private<Delivered>) {
    @path.add_unique((id.0, paths.key(stored.read_for_index(@path).path)))
  }
}

pub type Deliveries = store.Table<DeliveredId, Private<Delivered>, store.InMemory, DeliveredIndexes>

// Each `Private` row's owner is the id of the client that it's about.
pub type State {
  // By member and client.
  pub roles: store.Table<(Text, Text), Role> = store.Table(),
  pub clients: store.Table<Text, Private<Client>> = store.Table(),
  // By client.
  pub names: store.Table<Text, Private<Names>> = store.Table(),
  // By client and id.
  pub examples: store.Table<(Text, Text), Private<SavedExample>> = store.Table(),
  pub folders: store.Table<(Text, Text), Private<Folder>> = store.Table(),
  // By client, folder and path.
  pub sources: store.Table<(Text, Text, Text), Private<Source>> = store.Table(),
  pub delivered: Deliveries = store.Table(),
}

pub State is store.Tables

pub const database = saved_state.Database<State>.new()

pub fn State.role(self, member_id: Str, client: Str) -> Role? { @roles.get((member_id, client)) }

pub fn State.has_delivery(self, client: Str, folder: Str) -> Bool {
  @delivered.count_under((client, folder)) > 0
}

pub State is saved_state.Stored {
  keeps_members = true
  keeps_files = true

  // Each `proved require` has its rule proved for every route. It has to be in this function, since
  // one in a helper is taken to be about any two states at all.
  fn rules(before: State, after: State, edit tx: Tx) {
    // A new table won't compile until it's listed here, as a reminder to give it rules.
    State { roles: _, clients: _, names: _, examples: _, folders: _, sources: _, delivered: _ } =
      after

    // Who may change what.
    var kept =
      tx.keeps_rule("nobody gains a role with an existing client", roles_are_fixed(before, after))
    proved require kept

    kept = tx.keeps_rule(
      "only a client's translator changes their setting or drops them",
      only_translator_changes_client(before, after, tx),
    )
    proved require kept

    kept = tx.keeps_rule(
      "a list of names is one client's, and only their translator changes it",
      only_translator_changes_names(before, after, tx),
    )
    proved require kept

    kept = tx.keeps_rule(
      "an example is one client's, and only their translator changes it",
      only_translator_changes_examples(before, after, tx),
    )
    proved require kept

    kept = tx.keeps_rule(
      "only a client's translator delivers to them",
      only_translator_delivers(before, after, tx),
    )
    proved require kept

    kept = tx.keeps_rule(
      "only a client and their translator change that client's folders",
      no_stranger_changes_folders(before, after, tx),
    )
    proved require kept

    kept = tx.keeps_rule(
      "only a client and their translator change that client's files",
      no_stranger_changes_files(before, after, tx),
    )
    proved require kept

    // What has to change together.
    kept = tx.keeps_rule(
      "a client's names go when they're dropped",
      names_go_with_their_client(before, after),
    )
    proved require kept

    kept = tx.keeps_rule(
      "a source's text doesn't change under a translation",
      translated_text_is_fixed(before, after, tx),
    )
    proved require kept

    // What a client can count on in a delivery.
    kept = tx.keeps_rule(
      "a delivery is made in one change, and only removed as a whole",
      delivery_is_all_or_nothing(before, after),
    )
    proved require kept

    kept = tx.keeps_rule(
      "a delivered folder's files don't change",
      delivered_folder_is_fixed(before, after),
    )
    proved require kept

    kept = tx.keeps_rule(
      "no delivered file is where another's folder is",
      no_delivered_file_is_inside_another(before, after, tx),
    )
    proved require kept

    // The proofs stop at what a recipe spells, and can't tell that composing it adds no space. So
    // this one is only checked.
    tx.guard_rule(
      "a client who takes no spaces isn't given a path with one",
      no_unwanted_space_is_delivered(before, after, tx),
    )
  }
}
