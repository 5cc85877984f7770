// The rules that `State.rules` applies to every change, in the order in which it lists them.
part of state

fn roles_are_fixed(before: State, after: State) -> Bool {
  after.roles.all_changes(before.roles, ((_, client), _, role) => {
    role is none or not before.clients.has(client)
  })
}

fn only_translator_changes_client(before: State, after: State, tx: Tx) -> Bool {
  after.clients.all_changes(before.clients, (client, old_row, _) => {
    old_row is none or before.role(tx.user_id, client) == :translator
  })
}

fn only_translator_changes_names(before: State, after: State, tx: Tx) -> Bool {
  after.names.all_changes(before.names, (client, _, row) => {
    before.role(tx.user_id, client) == :translator and (row?.owner else client) == client
  })
}

fn only_translator_changes_examples(before: State, after: State, tx: Tx) -> Bool {
  after.examples.all_changes(before.examples, ((client, _), _, row) => {
    before.role(tx.user_id, client) == :translator and (row?.owner else client) == client
  })
}

fn only_translator_delivers(before: State, after: State, tx: Tx) -> Bool {
  after.delivered.all_changes(before.delivered, ((client, _, _, _), _, _) => {
    before.role(tx.user_id, client) == :translator
  })
}

fn no_stranger_changes_folders(before: State, after: State, tx: Tx) -> Bool {
  after.folders.all_changes(before.folders, ((client, _), _, _) => {
    before.role(tx.user_id, client) is not none
  })
}

fn no_stranger_changes_files(before: State, after: State, tx: Tx) -> Bool {
  after.sources.all_changes(before.sources, ((client, _, _), _, _) => {
    before.role(tx.user_id, client) is not none
  })
}

fn names_go_with_their_client(before: State, after: State) -> Bool {
  after.clients.all_changes(before.clients, (client, _, _) => {
    after.clients.has(client) or not after.names.has(client)
  })
}

// An upload's hash is checked when it's saved, and this keeps it true afterward.
fn translated_text_is_fixed(before: State, after: State, tx: Tx) -> Bool {
  after.sources.all_changes(before.sources, ((client, _, _), old_row, new_row) => {
    (some(old_source), some(new_source)) = (old_row, new_row) else return true
    viewer = access.writer_for(before, tx, client, :both) catch _ { return false }
    source = viewer.open(new_source)
    source.translations.is_empty() or source.file.sha256 == viewer.open(old_source).file.sha256
  })
}

fn delivery_is_all_or_nothing(before: State, after: State) -> Bool {
  after.delivered.all_changes(before.delivered, ((client, folder, _, _), _, _) => {
    not before.has_delivery(client, folder) or not after.has_delivery(client, folder)
  })
}

// Or a delivery that was complete would lack a source that came later.
fn delivered_folder_is_fixed(before: State, after: State) -> Bool {
  after.sources.all_changes(before.sources, ((client, folder, _), _, _) => {
    not after.has_delivery(client, folder)
  })
}

// The index refuses two files at one path, but it can't see that one is inside another.
fn no_delivered_file_is_inside_another(before: State, after: State, tx: Tx) -> Bool {
  after.delivered.all_changes(before.delivered, ((client, _, _, _), _, row) => {
    stored = row else return true
    viewer = access.writer_for(before, tx, client, :translator) catch _ { return false }
    not taken.is_nested(after.delivered, client, paths.key(viewer.open(stored).path))
  })
}

fn no_unwanted_space_is_delivered(before: State, after: State, tx: Tx) -> Bool {
  after.delivered.all_changes(before.delivered, ((client, _, _, _), _, row) => {
    stored = row else return true
    viewer = access.writer_for(before, tx, client, :translator) catch _ { return false }
    not viewer.open(stored).path.has(' ')
      or (after.clients.get(client) is some(owner) and viewer.open(owner).spaces == :keep)
  })
}
