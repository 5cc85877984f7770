// Finds every sequence of pieces that spells all of several goals at once. There can be
// exponentially many, so they're kept as the walks through a graph. A node is a place in each
// goal, and a step is a piece that comes next in all of them.
part lattice_proofs

// `spellings[p][g]` is what piece p spells for goal g. No piece may be empty for every goal, since
// it could then be repeated forever.
pub data Puzzle { goals: List<Text>, spellings: List<List<Text>> }
  where every spelling in spellings {
    spelling.size == goals.size and any text in spelling { text.size > 0 }
  }

// Whether the pieces, one after another, spell every goal exactly.
pub spec fn Puzzle.is_solved_by(self, pieces: [Size]) -> Bool {
  (every piece in pieces { piece < @spellings.size })
    and every at in 0..@goals.size { @spelled_for(at, pieces) == @goals[at].bytes }
}

pub spec fn Puzzle.spelled_for(self, goal: Int, pieces: [Size]) -> [u8] {
  piece = pieces.first() else return []
  if piece >= @spellings.size or not 0 <= goal < @goals.size { return [] }
  @spellings[piece][goal].bytes + @spelled_for(goal, pieces[1..])
}

// Node 0 is the end of the goals, and each step leads to an earlier node.
pub type Lattice { pub readonly puzzle: Puzzle, nodes: List<Node>, start: Size }
  claim is_graph_of(@puzzle, @nodes) and @start < @nodes.size and is_start(@nodes[@start].place)

// A node's steps are in the order of their pieces.
data Node { place: Place, steps: List<Step> }

data Step { piece: Size, to: Size }

pub data TooManySteps {}

// How many bytes of each goal have been spelled.
type Place = List<Size>

type Search {
  nodes: List<Node>,
  // A place has no node if the end can't be reached from it.
  visited: Map<Place, Size?>,
  steps_left: Size,
}

// Returns none if no sequence spells the goals. It fails rather than return just some sequences,
// which might agree where the rest don't.
pub fn solve(take puzzle: Puzzle, max_steps: Size) -> Lattice? {
  claim if succeeds {
    match result {
      some(lattice) => lattice.puzzle == puzzle
      none => every pieces: List<Size> { not puzzle.is_solved_by(pieces) }
    }
  }

  end: Place = puzzle.goals.map(goal => Size(goal.size))
  var search = Search {
    nodes: [Node { place: end, steps: [] }],
    visited: Map(),
    steps_left: max_steps,
  }

  origin = List.filled(puzzle.goals.size, Size(0))
  start = try search.visit(puzzle, origin)
  Lattice { puzzle, nodes: search.nodes, start }
}

// allow(may-not-terminate): each call uses up one of `steps_left`.
fn Search.visit(edit self, puzzle: Puzzle, place: Place) -> Size? {
  proved require is_place(puzzle, place) and @is_sound(puzzle)
  claim if succeeds {
    @is_sound(puzzle)
      and (old @nodes).is_prefix_of(@nodes)
      and is_node_of(puzzle, @nodes, place, result)
  }

  if place == @nodes[0].place { return 0 }
  if @visited.get(place) is some(node) { return node }

  prove not is_end(puzzle, place)
  var steps = List<Step>()
  for piece in 0..puzzle.spellings.size {
    invariant @is_sound(puzzle) and (old @nodes).is_prefix_of(@nodes)
    invariant every step in steps {
      step.to < @nodes.size and is_step(puzzle, @nodes, place, step)
    }

    invariant every tried in 0..piece { is_covered(puzzle, place, steps, tried) }

    next = advance(puzzle, place, piece) else continue

    if @steps_left == 0 { fail TooManySteps {} }
    @steps_left -= 1
    if @visit(puzzle, next) is some(to) {
      steps.push(Step { piece, to })
    } else {
      proof closed_if_dead(puzzle, place, piece, next)
    }
  }

  node: Size? = if steps.is_empty() { none } else { @nodes.size }
  if node is not none {
    @nodes.push(Node { place, steps })
  } else {
    proof dead_if_closed(puzzle, place)
  }

  @visited[place] = node
  node
}

fn advance(puzzle: Puzzle, place: Place, piece: Size) -> Place? {
  proved require is_place(puzzle, place) and piece < puzzle.spellings.size
  claim match result {
    some(next) => leads_to(puzzle, place, piece, next)
    none => not fits(puzzle, place, piece)
  }

  spelling = puzzle.spellings[piece]
  for at, goal in puzzle.goals {
    if not goal.bytes[place[at]..].starts_with(spelling[at]) { return none }
  }

  List.filled_by(place.size, at => Size(place[at] + spelling[at].size))
}

// Returns one of the sequences. At each node it takes the first piece that `prefers` accepts after
// the pieces so far, or else the first that fits.
pub fn Lattice.pick(self, prefers: pure fn([Size], Size) -> Bool) -> List<Size> {
  claim @puzzle.is_solved_by(result) and result.size < 1 << 48

  var pieces = List<Size>(), node = @start
  while node > 0 {
    invariant pieces.size + node <= @start

    steps = @nodes[node].steps
    step = steps.first_where(step => prefers(pieces, step.piece)) else steps[0]
    proof reaches_next(@puzzle, pieces, @nodes[node].place, step.piece, @nodes[step.to].place)
    pieces.push(step.piece)
    node = step.to
  }

  pieces
}

// What the pieces spell if piece p spells `spelling[p]`. It's none if one of them is.
pub spec fn spelled(spelling: [Text?], pieces: [Size]) -> [u8]? {
  piece = pieces.first() else return some([])
  if piece >= spelling.size { return none }
  start = try spelling[piece]
  start.bytes + (try spelled(spelling, pieces[1..]))
}

pub spec fn is_spelled(outcome: Text?, spelling: [Text?], pieces: [Size]) -> Bool {
  match spelled(spelling, pieces) {
    some(bytes) => outcome is some(text) and text.bytes == bytes
    none => outcome is none
  }
}

// Returns the different texts that the sequences spell, up to `limit` of them. One may be none, so
// the limit leaves room for two more.
pub fn Lattice.outcomes(self, spelling: [Text?], limit: Size) -> List<Text?> {
  require spelling.size == @puzzle.spellings.size and limit >= 3
  claim is_varied(result)

  // None is left out, unless there are already two texts.
  claim has_two_texts(result) or every pieces: List<Size> {
    if @puzzle.is_solved_by(pieces) { is_among(result, spelling, pieces) }
  }

  // And none is made up.
  claim every outcome in result {
    any pieces: List<Size> {
      @puzzle.is_solved_by(pieces) and is_spelled(outcome, spelling, pieces)
    }
  }

  var endings: List<List<Text?>> = [[some("")]]
  for node in 1..@nodes.size {
    // What's claimed of the start holds for each node before it.
    invariant endings.size == node and every done in 0..node {
      are_endings(@puzzle, @nodes[done].place, spelling, endings[done])
    }

    invariant every done in 0..node {
      are_real(@puzzle, @nodes[done].place, spelling, endings[done], done)
    }

    found = endings_through(@nodes[node].steps, endings, spelling, limit)
    proof ends_through(@puzzle, @nodes, node, spelling, endings, found)
    proof real_through(@puzzle, @nodes, node, spelling, endings, found)
    endings.push(found)
  }

  endings[@start]
}

pub spec fn is_among(outcomes: [Text?], spelling: [Text?], pieces: [Size]) -> Bool {
  any outcome in outcomes { is_spelled(outcome, spelling, pieces) }
}

// There's at least one, and they all differ.
pub spec fn is_varied(outcomes: [Text?]) -> Bool {
  outcomes.size > 0 and every at in 0..outcomes.size {
    every earlier in 0..at { outcomes[earlier] != outcomes[at] }
  }
}

pub spec fn has_two_texts(outcomes: [Text?]) -> Bool {
  any one in outcomes {
    any other in outcomes { one is not none and other is not none and one != other }
  }
}

fn endings_through(
  steps: [Step],
  endings: [List<Text?>],
  spelling: [Text?],
  limit: Size,
) -> List<Text?> {
  proved require limit >= 3 and steps.size > 0
  proved require every step in steps {
    step.to < endings.size and step.piece < spelling.size and endings[step.to].size > 0
  }

  claim is_varied(result)
  claim has_two_texts(result)
    or every step in steps { all_join_to(spelling[step.piece], endings[step.to], result) }

  claim every whole in result { comes_through(steps, endings, spelling, whole) }

  var found = List<Text?>()
  for at, step in steps {
    for count, ending in endings[step.to] {
      invariant if found.size == 0 { at == 0 and count == 0 } else { is_varied(found) }

      if found.size >= limit { return found }
      found.push_unique(joined(spelling[step.piece], ending))
    }
  }

  found
}

fn joined(start: Text?, ending: Text?) -> Text? {
  claim joins_to(start, ending, result)

  (try start) + (try ending)
}
