// The paths that a client's deliveries have taken. Each is known by its `paths.key`.
import server/private_rows { Private }
import ./naming/paths
import ./state { Delivered, DeliveredId, Deliveries }

// Whether a file that the client has been given is at this key, above it or below it.
pub fn has(delivered: Deliveries, client: Str, key: Str) -> Bool {
  claim result == clashes(delivered, client, key)

  has_file(delivered, client, key) or is_nested(delivered, client, key)
}

pub spec fn clashes(delivered: Deliveries, client: Str, key: Str) -> Bool {
  any id: DeliveredId {
    id.0 == client and delivered.row(id) is some(row) and paths.clash(key, key_of(row))
  }
}

pub spec fn key_of(row: Private<Delivered>) -> Text { paths.key(path_of(row)) }

// A row's own owner can always read it.
pub spec fn path_of(row: Private<Delivered>) -> Text {
  row.read(private_rows.read_as(row.owner))?.path else ""
}

pub fn is_nested(delivered: Deliveries, client: Str, key: Str) -> Bool {
  claim result == any id: DeliveredId {
    id.0 == client
      and delivered.row(id) is some(row)
      and (paths.is_inside(key, key_of(row)) or paths.is_inside(key_of(row), key))
  }

  has_folder(delivered, client, key)
    or paths.parents(key).any(above => has_file(delivered, client, above))
}

fn has_file(delivered: Deliveries, client: Str, key: Str) -> Bool {
  claim result == any id: DeliveredId {
    id.0 == client and delivered.row(id) is some(row) and key_of(row) == key
  }

  spec rows = delivered.rows_with(it => it.path, (client, key))
  prove every id: DeliveredId {
    if rows.has(id) {
      id.0 == client and delivered.row(id) is some(row) and key_of(row) == key
    }
  }

  prove if rows.size() > 0 { rows.has(rows.keys()[0]) }
  delivered.count_by(it => it.path, (client, key)) > 0
}

fn has_folder(delivered: Deliveries, client: Str, key: Str) -> Bool {
  claim result == any id: DeliveredId {
    id.0 == client and delivered.row(id) is some(row) and paths.is_inside(key_of(row), key)
  }

  // "0" comes just after "/".
  start = "{key}/"
  end = "{key}0"
  prove every id: DeliveredId {
    if delivered.row(id) is some(row) {
      (start <= key_of(row) < end) == paths.is_inside(key_of(row), key)
    }
  } by {
    if delivered.row(id) is some(row) { sorts_inside(key_of(row), key, start, end) }
  }

  ids_between(delivered, client, start, end).size > 0
}

proof fn sorts_inside(other: [u8], key: [u8], start: [u8], end: [u8]) {
  require start == key + ['/'] and end == key + ['0']
  claim (not other.less(start) and other.less(end)) == paths.is_inside(other, key)

  shared = min(other.size, key.size)
  if other[..shared] == key[..shared] {
    less_past(other, start, shared)
    less_past(other, end, shared)
  } else {
    less_before(other, start, shared)
    less_before(other, end, shared)
  }
}

// The proof can't follow `with_prefix`, `count` or `limit` on an index. The list is empty unless
// there's a clash, and a plan only asks about keys that don't overlap, so it lists no row twice.
fn ids_between(delivered: Deliveries, client: Text, start: Text, end: Text) -> List<DeliveredId> {
  claim every id: DeliveredId {
    if id.0 == client
        and delivered.row(id) is some(row)
        and start <= paths.key(path_of(row)) < end {
      result.has(id)
    }
  } by {
    if delivered.row(id) is some(row) {
      prove delivered.rows_with(it => it.path, (id.0, paths.key(path_of(row)))).has(id)
    }
  }

  claim every id in result { id.0 == client }
  claim every id in result {
    delivered.row(id) is some(row) and paths.key(path_of(row)) returns _
  }

  claim every id in result {
    every other: Text {
      if delivered.rows_with(it => it.path, (client, other)).has(id) { start <= other < end }
    }
  }

  claim every id in result {
    delivered.row(id) is some(row)
      and delivered.rows_with(it => it.path, (id.0, key_of(row))).has(id)
  }

  delivered.all_by(it => it.path).from((client, start)).before((client, end)).keys()
}
