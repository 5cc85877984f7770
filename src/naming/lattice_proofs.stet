// Why a lattice has exactly the sequences that solve its puzzle.
part of lattice

spec fn is_place(puzzle: Puzzle, place: [Size]) -> Bool {
  place.size == puzzle.goals.size
    and every at in 0..place.size { place[at] <= puzzle.goals[at].size }
}

spec fn is_start(place: [Size]) -> Bool {
  every count in place { count == 0 }
}

spec fn is_end(puzzle: Puzzle, place: [Size]) -> Bool {
  place.size == puzzle.goals.size
    and every at in 0..place.size { place[at] == puzzle.goals[at].size }
}

// The piece comes next in every goal.
spec fn fits(puzzle: Puzzle, place: [Size], piece: Int) -> Bool {
  is_place(puzzle, place) and 0 <= piece < puzzle.spellings.size and every at in 0..place.size {
    appears_at(puzzle.goals[at].bytes, puzzle.spellings[piece][at].bytes, place[at])
  }
}

spec fn leads_to(puzzle: Puzzle, place: [Size], piece: Int, next: [Size]) -> Bool {
  fits(puzzle, place, piece)
    and is_place(puzzle, next)
    and every at in 0..place.size { next[at] == place[at] + puzzle.spellings[piece][at].size }
}

// The pieces spell the goals up to the place.
spec fn reaches(puzzle: Puzzle, pieces: [Size], place: [Size]) -> Bool {
  is_place(puzzle, place)
    and (every piece in pieces { piece < puzzle.spellings.size })
    and every at in 0..place.size {
      puzzle.spelled_for(at, pieces) == puzzle.goals[at].bytes[..place[at]]
    }
}

// The pieces spell the goals from the place on.
spec fn finishes(puzzle: Puzzle, place: [Size], pieces: [Size]) -> Bool {
  is_place(puzzle, place)
    and (every piece in pieces { piece < puzzle.spellings.size })
    and every at in 0..place.size {
      puzzle.spelled_for(at, pieces) == puzzle.goals[at].bytes[place[at]..]
    }
}

spec fn is_dead(puzzle: Puzzle, place: [Size]) -> Bool {
  every pieces: List<Size> { not finishes(puzzle, place, pieces) }
}

// No way to finish from the place begins with this piece.
spec fn is_closed(puzzle: Puzzle, place: [Size], piece: Int) -> Bool {
  every pieces: List<Size> {
    if pieces.size > 0 and pieces[0] == piece { not finishes(puzzle, place, pieces) }
  }
}

spec fn is_covered(puzzle: Puzzle, place: [Size], steps: [Step], piece: Int) -> Bool {
  (any step in steps { step.piece == piece }) or is_closed(puzzle, place, piece)
}

spec fn is_step(puzzle: Puzzle, nodes: [Node], place: [Size], step: Step) -> Bool {
  step.to < nodes.size and leads_to(puzzle, place, step.piece, nodes[step.to].place)
}

// The node has a step for each piece that could lead to the end.
spec fn is_complete(puzzle: Puzzle, node: Node) -> Bool {
  node.steps.size > 0
    and is_place(puzzle, node.place)
    and not is_end(puzzle, node.place)
    and every piece in 0..puzzle.spellings.size {
      is_covered(puzzle, node.place, node.steps, piece)
    }
}

spec fn is_graph_of(puzzle: Puzzle, nodes: [Node]) -> Bool {
  nodes.size > 0 and is_end(puzzle, nodes[0].place) and every at in 1..nodes.size {
    is_complete(puzzle, nodes[at]) and every step in nodes[at].steps {
      step.to < at and is_step(puzzle, nodes, nodes[at].place, step)
    }
  }
}

spec fn is_node_of(puzzle: Puzzle, nodes: [Node], place: [Size], node: Size?) -> Bool {
  if node is some(at) {
    at < nodes.size and nodes[at].place == place
  } else {
    is_dead(puzzle, place)
  }
}

spec fn Search.is_sound(self, puzzle: Puzzle) -> Bool {
  is_graph_of(puzzle, @nodes)
    and every place, node in @visited { is_node_of(puzzle, @nodes, place, node) }
}

proof fn rest_finishes(puzzle: Puzzle, place: [Size], pieces: [Size], next: [Size]) {
  require pieces.size > 0
    and finishes(puzzle, place, pieces)
    and leads_to(puzzle, place, pieces[0], next)
  claim finishes(puzzle, next, pieces[1..])
}

proof fn closed_if_dead(puzzle: Puzzle, place: [Size], piece: Int, next: [Size]) {
  require leads_to(puzzle, place, piece, next) and is_dead(puzzle, next)
  claim is_closed(puzzle, place, piece)
}

proof fn dead_if_closed(puzzle: Puzzle, place: [Size]) {
  require not is_end(puzzle, place)
  require every piece in 0..puzzle.spellings.size { is_closed(puzzle, place, piece) }
  claim is_dead(puzzle, place)
  prove every pieces: List<Size> {
    if finishes(puzzle, place, pieces) { pieces.size > 0 and is_closed(puzzle, place, pieces[0]) }
  }
}

proof fn reaches_next(puzzle: Puzzle, pieces: [Size], place: [Size], piece: Size, next: [Size]) {
  require reaches(puzzle, pieces, place) and leads_to(puzzle, place, piece, next)
  claim reaches(puzzle, pieces + [piece], next)
}

spec fn joins_to(start: Text?, ending: Text?, whole: Text?) -> Bool {
  if start is some(first) and ending is some(rest) {
    whole is some(text) and text.bytes == first.bytes + rest.bytes
  } else {
    whole is none
  }
}

spec fn all_join_to(start: Text?, endings: [Text?], wholes: [Text?]) -> Bool {
  every ending in endings {
    any whole in wholes { joins_to(start, ending, whole) }
  }
}

// Unless they have two texts, every way to finish from the place spells one of the endings.
spec fn are_endings(puzzle: Puzzle, place: [Size], spelling: [Text?], endings: [Text?]) -> Bool {
  is_varied(endings)
    and (has_two_texts(endings) or every pieces: List<Size> {
      if finishes(puzzle, place, pieces) { is_among(endings, spelling, pieces) }
    })
}

// Two different endings stay different after any text, so no ending was left out, or there's no
// text.
proof fn spells_through(
  puzzle: Puzzle,
  next: [Size],
  spelling: [Text?],
  pieces: List<Size>,
  endings: [Text?],
  found: [Text?],
) {
  require pieces.size > 0 and pieces[0] < spelling.size and finishes(puzzle, next, pieces[1..])
  require are_endings(puzzle, next, spelling, endings)
    and all_join_to(spelling[pieces[0]], endings, found)
  claim has_two_texts(found) or is_among(found, spelling, pieces)
}

proof fn ends_through(
  puzzle: Puzzle,
  nodes: [Node],
  node: Int,
  spelling: [Text?],
  endings: [List<Text?>],
  found: [Text?],
) {
  require is_graph_of(puzzle, nodes) and 0 < node < nodes.size and endings.size == node
  require spelling.size == puzzle.spellings.size and is_varied(found)
  require every done in 0..node {
    are_endings(puzzle, nodes[done].place, spelling, endings[done])
  }

  require has_two_texts(found) or every step in nodes[node].steps {
    all_join_to(spelling[step.piece], endings[step.to], found)
  }

  claim are_endings(puzzle, nodes[node].place, spelling, found)

  place = nodes[node].place
  prove every pieces: List<Size> {
    if not has_two_texts(found) and finishes(puzzle, place, pieces) {
      is_among(found, spelling, pieces)
    }
  } by {
    prove is_covered(puzzle, place, nodes[node].steps, pieces[0])
    if nodes[node].steps.first_where(step => step.piece == pieces[0]) is some(step) {
      rest_finishes(puzzle, place, pieces, nodes[step.to].place)

      // The rest spells one of that step's endings, and each of those joins to one that was found.
      spells_through(puzzle, nodes[step.to].place, spelling, pieces, endings[step.to], found)
    }
  }
}

// Some way to finish from the place spells the ending. `most` shows that it fits in a list.
spec fn is_real(
  puzzle: Puzzle,
  place: [Size],
  spelling: [Text?],
  ending: Text?,
  most: Int,
) -> Bool {
  any pieces: List<Size> {
    pieces.size <= most and finishes(puzzle, place, pieces) and is_spelled(ending, spelling, pieces)
  }
}

spec fn are_real(
  puzzle: Puzzle,
  place: [Size],
  spelling: [Text?],
  endings: [Text?],
  most: Int,
) -> Bool {
  every ending in endings { is_real(puzzle, place, spelling, ending, most) }
}

spec fn comes_through(
  steps: [Step],
  endings: [List<Text?>],
  spelling: [Text?],
  whole: Text?,
) -> Bool {
  any step in steps {
    step.to < endings.size
      and step.piece < spelling.size
      and any ending in endings[step.to] { joins_to(spelling[step.piece], ending, whole) }
  }
}

proof fn finishes_after(puzzle: Puzzle, place: [Size], piece: Size, next: [Size], rest: [Size]) {
  require leads_to(puzzle, place, piece, next) and finishes(puzzle, next, rest)
  claim finishes(puzzle, place, [piece] + rest)
}

proof fn real_after(
  puzzle: Puzzle,
  place: [Size],
  step: Step,
  next: [Size],
  spelling: [Text?],
  ending: Text?,
  whole: Text?,
  most: Int,
) {
  require leads_to(puzzle, place, step.piece, next) and step.to < most <= 1 << 48
  require step.piece < spelling.size and joins_to(spelling[step.piece], ending, whole)
  require is_real(puzzle, next, spelling, ending, step.to)
  claim is_real(puzzle, place, spelling, whole, most)

  prove every rest: List<Size> {
    if rest.size <= step.to
        and finishes(puzzle, next, rest)
        and is_spelled(ending, spelling, rest) {
      is_real(puzzle, place, spelling, whole, most)
    }
  } by {
    finishes_after(puzzle, place, step.piece, next, rest)
  }
}

proof fn real_through(
  puzzle: Puzzle,
  nodes: [Node],
  node: Int,
  spelling: [Text?],
  endings: [List<Text?>],
  found: [Text?],
) {
  require is_graph_of(puzzle, nodes) and 0 < node < nodes.size and node <= 1 << 48
  require endings.size == node and spelling.size == puzzle.spellings.size
  require every done in 0..node {
    are_real(puzzle, nodes[done].place, spelling, endings[done], done)
  }

  require every whole in found { comes_through(nodes[node].steps, endings, spelling, whole) }
  claim are_real(puzzle, nodes[node].place, spelling, found, node)

  place = nodes[node].place
  prove every whole in found {
    every step in nodes[node].steps {
      every ending in endings[step.to] {
        if joins_to(spelling[step.piece], ending, whole) {
          is_real(puzzle, place, spelling, whole, node)
        }
      }
    }
  } by {
    real_after(puzzle, place, step, nodes[step.to].place, spelling, ending, whole, node)
  }
}
