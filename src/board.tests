import ./samples { hex, typical }

// Each gray clashes with itself and the ones next to it.
fn gray_judge() -> Judge {
  grays = ["#606060", "#707070", "#808080", "#909090"].map(text => hex(text))
  Judge.plain(Clashes(grays, [typical()], 8))
}

fn three_options() -> List<Options> {
  [Options([1, 0, 2], [0, 5, 6]), Options([1, 2, 3], [0, 4, 9]), Options([2, 3, 0], [0, 3, 8])]
}

fn fixed_gray(candidate: Candidate) -> Painted { Painted { role: 3 + Int(candidate), candidate } }

// The middle slot is a neighbor of the other two.
fn three_slots(choices: [Options]) -> List<Slot> {
  [
    Slot { role: 0, options: choices[0], fixed: [fixed_gray(3)], neighbors: [1] },
    Slot { role: 1, options: choices[1], fixed: [], neighbors: [0, 2] },
    Slot { role: 2, options: choices[2], fixed: [fixed_gray(1), fixed_gray(2)], neighbors: [1] },
  ]
}

fn cost_from_scratch(slots: [Slot], picks: [Size?]) -> Int {
  var clashes = 0, change = 0
  for index, slot in slots {
    option = picks[index] else continue
    own = Int(slot.options.candidate(option))
    change += slot.options.changes[option]
    clashes += slot.fixed.count(other => (own - other.candidate).abs() <= 1)
    for neighbor in slot.neighbors {
      other = slots[neighbor].options.candidate(picks[neighbor] else continue)
      if index < neighbor and (own - other).abs() <= 1 { clashes += 1 }
    }
  }

  clashes * 24 + change
}

type OneOfThree = Size where it < 3

test "the cost is right after any moves" (moves: List<(OneOfThree, OneOfThree?)>) {
  (judge, choices) = (gray_judge(), three_options())
  slots = three_slots(choices)
  var board = Board(judge, slots)
  for (slot, option) in moves {
    if option is some(picked) { board.place(slot, picked) } else { board.lift(slot) }
    expect board.cost == cost_from_scratch(slots, board.picks)
  }
}

test "no single move improves a settled board" {
  (judge, choices) = (gray_judge(), three_options())
  slots = three_slots(choices)
  var board = Board(judge, slots)
  board.place_all([each(0..3), each(0..3), each(0..3)])
  before = board.cost
  board.settle()
  expect board.cost <= before
  for slot in 0..3 {
    for option in 0..3 {
      var picks = copy board.picks
      picks[slot] = option
      expect cost_from_scratch(slots, picks) >= board.cost
    }
  }
}
