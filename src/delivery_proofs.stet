// Why saving a plan leaves no two of a client's files in each other's way.
part of delivery

spec fn new_rows_are_apart(before: Deliveries, after: Deliveries) -> Bool {
  every id: DeliveredId {
    every other: DeliveredId {
      if other != id
          and other.0 == id.0
          and not identical(after.row(id), before.row(id))
          and after.row(id) is some(row)
          and after.row(other) is some(rival) {
        not paths.clash(taken.key_of(row), taken.key_of(rival))
      }
    }
  }
}

proof fn stay_apart(
  before: Deliveries,
  after: Deliveries,
  client: Str,
  answers: [Answer],
  ids: [DeliveredId],
) {
  require ids.size == answers.size and plan.are_apart(answers)
  require every id: DeliveredId { identical(after.row(id), before.row(id)) or ids.has(id) }
  require every at, id in ids {
    id.0 == client
      and answers[at] is :path(path)
      and after.row(id) is some(row)
      and taken.path_of(row) == path
      and not taken.clashes(before, client, paths.key(path))
  }

  claim new_rows_are_apart(before, after)
}
