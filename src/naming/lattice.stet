// Finds every sequence of pieces that spells all of several goals at once. There can be
// exponentially many, so they're kept as the walks through a graph. A node is a place in each
// goal, and a step is a piece that comes next in all of them.

// Node 0 is the end of the goals and the last node is their start. Each step leads to an earlier
// node, and every node but the end has one. A node's steps are in the order of their pieces.
pub type Lattice { nodes: List<List<Step>> }

data Step { piece: Size, to: Size }

// `spellings[p][g]` is what piece p spells for goal g. No piece may be empty for every goal, since
// it could then be repeated forever.
pub data Puzzle { goals: List<Text>, spellings: List<List<Text>> }

pub data TooManySteps {}

// How many bytes of each goal have been spelled.
type Place = List<Size>

type Search {
  nodes: List<List<Step>>,
  // A place has no node if the end can't be reached from it.
  visited: Map<Place, Size?>,
  steps_left: Size,
}

// Returns none if no sequence spells the goals. It fails rather than return just some sequences,
// which might agree where the rest don't.
pub fn solve(puzzle: Puzzle, max_steps: Size) -> Lattice? {
  var search = Search { nodes: [[]], visited: Map(), steps_left: max_steps }
  search.visited[puzzle.goals.map(goal => Size(goal.size))] = 0
  _ = try search.visit(puzzle, List.filled(puzzle.goals.size, Size(0)))
  Lattice { nodes: search.nodes }
}

// allow(may-not-terminate): each call uses up one of `steps_left`.
fn Search.visit(edit self, puzzle: Puzzle, place: Place) -> Size? {
  if @visited.get(place) is some(node) { return node }

  var steps = List<Step>()
  for piece, spelling in puzzle.spellings {
    next = advance(puzzle.goals, place, spelling) else continue
    if @steps_left == 0 { fail TooManySteps {} }
    @steps_left -= 1
    if @visit(puzzle, next) is some(to) { steps.push(Step { piece, to }) }
  }

  node: Size? = if steps.is_empty() { none } else { @nodes.size }
  if node is not none { @nodes.push(steps) }
  @visited[place] = node
  node
}

fn advance(goals: [Text], place: Place, spelling: [Text]) -> Place? {
  for at, goal in goals {
    if not goal.bytes[place[at]..].starts_with(spelling[at]) { return none }
  }

  List.filled_by(goals.size, at => Size(place[at] + spelling[at].size))
}

// Returns one of the sequences. At each node it takes the first piece that `prefers` accepts after
// the pieces so far, or else the first that fits.
pub fn Lattice.pick(self, prefers: fn([Size], Size) -> Bool) -> List<Size> {
  var pieces = List<Size>(), node = @nodes.size - 1
  while node > 0 {
    step = @nodes[node].first_where(step => prefers(pieces, step.piece)) else @nodes[node][0]
    pieces.push(step.piece)
    node = step.to
  }

  pieces
}

// Returns the different texts that the sequences spell if piece p spells `spelling[p]`, up to
// `limit` of them. A sequence spells none if one of its pieces does.
pub fn Lattice.outcomes(self, spelling: [Text?], limit: Size) -> List<Text?> {
  var endings: List<List<Text?>> = [[some("")]]
  for steps in @nodes[1..] {
    endings.push(endings_through(steps, endings, spelling, limit))
  }

  endings[@nodes.size - 1]
}

fn endings_through(
  steps: [Step],
  endings: [List<Text?>],
  spelling: [Text?],
  limit: Size,
) -> List<Text?> {
  var found = List<Text?>()
  for step in steps {
    for ending in endings[step.to] {
      if found.size >= limit { return found }
      found.push_unique(joined(spelling[step.piece], ending))
    }
  }

  found
}

fn joined(start: Text?, ending: Text?) -> Text? { (try start) + (try ending) }
