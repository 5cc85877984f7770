fn solved(puzzle: Puzzle) -> Lattice { solve(puzzle, 10_000) else panic("nothing fits") }

test "a sequence has to spell every goal" {
  puzzle = Puzzle { goals: ["ab", "cb"], spellings: [["a", "c"], ["a", "a"], ["b", "b"]] }
  expect solved(puzzle).outcomes(["0", "1", "2"], 9) == ["02"]
  expect solve(Puzzle { ..puzzle, goals: ["ab", "bc"] }, 99) is none
}

test "one dissenter is found among very many sequences" {
  goal = "a".repeat(200) + "b" + "a".repeat(200)
  all = solved(Puzzle { goals: [goal], spellings: [["a"], ["aa"], ["b"], [goal[1..]]] })
  expect all.outcomes(["a", "aa", "b", goal[1..]], 3) == [goal]
  expect all.outcomes(["a", "aa", "b", "x"], 3).has("ax")
  expect all.outcomes(["a", "aa", "b", none], 3).has(none)
}

test "a search that runs out of steps fails" {
  puzzle = Puzzle { goals: ["aaa"], spellings: [["a"]] }
  expect solve(puzzle, 3) is not none
  expect solve(puzzle, 2) fails TooManySteps {}
}

test "a pick takes the pieces that it prefers, where they fit" {
  all = solved(Puzzle { goals: ["aaa"], spellings: [["a"], ["aa"]] })
  expect all.pick((_, piece) => piece == 1) == [1, 0]
}

// Lists every sequence one by one, as the digits of its pieces.
fn by_brute_force(goals: [Text], spellings: [List<Text>]) -> List<Text> {
  if goals.all(goal => goal == "") { return [""] }

  var sequences = List<Text>()
  for piece, spelling in spellings {
    var rests = List<Text>()
    for at, goal in goals { rests.push(goal.strip_prefix(spelling[at]) else break) }
    if rests.size < goals.size { continue }
    for rest in by_brute_force(rests, spellings) { sequences.push("{piece}{rest}") }
  }

  sequences
}

// Lists the walks from a node to the end in the same way.
fn Lattice.walks(self, node: Size) -> List<Text> {
  if node == 0 { return [""] }
  @nodes[node].steps.flat_map(step => @walks(step.to).map(rest => "{step.piece}{rest}"))
}

table Bit | letters: Str {
  empty   | ""
  a       | "a"
  b       | "b"
  aa      | "aa"
  ab      | "ab"
}

type Choice = Int where 0 <= it < 6

test "the lattice has just the sequences that brute force finds" (
  bits: [(Bit, Bit, Bit?); 6],
  planted: [Choice; 2],
  extra: Bit,
) {
  pieces = bits.filter(bit => bit.0 is not :empty or bit.1 is not :empty)
  spellings: List<List<Text>> = pieces.map(bit => [bit.0, bit.1].map(half => copy half.letters))
  goals: List<Text> = [
    planted.map(at => bits[at].0.letters).join(""),
    planted.map(at => bits[at].1.letters).join("") + each("", extra.letters),
  ]

  sequences = by_brute_force(goals, spellings)
  all = solve(Puzzle { goals, spellings }, 10_000) else {
    expect sequences.is_empty()
    return
  }

  expect all.walks(all.start) == sequences

  digits = List.filled_by(pieces.size, piece => some("{piece}"))
  expect all.outcomes(digits, 100) == sequences.first_items(100).map(sequence => some(sequence))

  // The third column stands for a new file.
  var expected = List<Text?>()
  for sequence in sequences {
    parts = sequence.bytes.filter_map(digit => pieces[digit - '0'].2?.letters)
    expected.push_unique(if parts.size == sequence.size { parts.join("") } else { none })
  }

  found = all.outcomes(pieces.map(bit => bit.2.map(third => copy third.letters)), 3)
  expect found.size == min(expected.size, 3) and found.all(text => expected.has(text))
}
