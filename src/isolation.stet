// Proves that one client's examples, names and setting never affect another's. Nothing calls this
// code.
import error
import server/private_rows { Private }
import ./access { Viewer }
import ./examples
import ./naming/given { Names }
import ./plan { Plan }
import ./state { Client, SavedExample, State }

type Outcome = planned(Plan) | refused(error.Error)

fn plan_for(state: State, viewer: Viewer, folder: Str) -> Outcome {
  :planned(plan.make(state, viewer, folder) catch refusal { return :refused(refusal) })
}

// Whether the two states give this client the same examples to learn from, and the same plan for
// the folder. That includes a refusal to make one.
fn is_unaffected(viewer: Viewer, folder: Str, was: State, state: State) -> ProofOnly<Bool> {
  saved = (examples.load(was, viewer), examples.load(state, viewer))
  active = (examples.active(was, viewer), examples.active(state, viewer))
  plans = (plan_for(was, viewer, folder), plan_for(state, viewer, folder))
  proof_only(
    identical(saved.0, saved.1) and identical(active.0, active.1) and identical(plans.0, plans.1)
  )
}

// Adding, changing or deleting another client's example makes no difference to this client.
pub fn others_examples_change_nothing(
  edit state: State,
  viewer: Viewer,
  folder: Str,
  key: (Text, Text),
  row: Private<SavedExample>?,
) -> ProofOnly<Bool> fails nothing {
  claim result

  if key.0 == viewer.client() { return proof_only(true) }
  was = copy state
  if row is some(stored) { state.examples.put(key, stored) } else { state.examples.remove(key) }

  keys = state.examples.keys_in(:under(viewer.client()))
  old_keys = was.examples.keys_in(:under(viewer.client()))

  // The same rows are listed, and in the same order.
  prove every own in keys { old_keys.has(own) }
  prove every own in old_keys { keys.has(own) }
  proof same_members_sorted(keys, old_keys, (a, b) => a < b)
  is_unaffected(viewer, folder, was, state)
}

// Nor does setting or removing another client's names for languages.
pub fn others_names_change_nothing(
  edit state: State,
  viewer: Viewer,
  folder: Str,
  other: Text,
  row: Private<Names>?,
) -> ProofOnly<Bool> fails nothing {
  claim result

  if other == viewer.client() { return proof_only(true) }
  was = copy state
  if row is some(stored) { state.names.put(other, stored) } else { state.names.remove(other) }
  is_unaffected(viewer, folder, was, state)
}

// Nor does adding or dropping another client, or changing their setting for spaces.
pub fn others_spaces_change_nothing(
  edit state: State,
  viewer: Viewer,
  folder: Str,
  other: Text,
  row: Private<Client>?,
) -> ProofOnly<Bool> fails nothing {
  claim result

  if other == viewer.client() { return proof_only(true) }
  was = copy state
  if row is some(stored) { state.clients.put(other, stored) } else { state.clients.remove(other) }
  is_unaffected(viewer, folder, was, state)
}
