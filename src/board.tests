import random
import ./design { Design }
import ./samples { all_apart, all_neighbors, essential_judge, gray_judge, random_options }

fn three_options() -> List<Options> {
  [Options([1, 0, 2], [0, 5, 6]), Options([1, 2, 3], [0, 4, 9]), Options([2, 3, 0], [0, 3, 8])]
}

fn fixed_gray(candidate: Candidate) -> Painted { Painted { role: 3 + Int(candidate), candidate } }

// The middle slot is a neighbor of the other two.
fn three_slots(choices: [Options]) -> List<Slot> {
  [
    Slot { role: 0, options: choices[0], fixed: [fixed_gray(3)], neighbors: [1] },
    Slot { role: 1, options: choices[1], fixed: [], neighbors: [0, 2] },
    Slot { role: 2, options: choices[2], fixed: [fixed_gray(1), fixed_gray(2)], neighbors: [1] },
  ]
}

fn cost_from_scratch(slots: [Slot], picks: [Size?]) -> Int {
  var clashes = 0, change = 0
  for index, slot in slots {
    option = picks[index] else continue
    own = Int(slot.options.candidate(option))
    change += slot.options.changes[option]
    clashes += slot.fixed.count(other => (own - other.candidate).abs() <= 1)
    for neighbor in slot.neighbors {
      other = slots[neighbor].options.candidate(picks[neighbor] else continue)
      if index < neighbor and (own - other).abs() <= 1 { clashes += 1 }
    }
  }

  clashes * 24 + change
}

type OneOfThree = Size where it < 3

test "the cost is right after any moves" (moves: List<(OneOfThree, OneOfThree?)>) {
  (judge, choices) = (gray_judge(), three_options())
  slots = three_slots(choices)
  var board = Board(judge, slots)
  for (slot, option) in moves {
    if option is some(picked) { board.place(slot, picked) } else { board.lift(slot) }
    expect board.cost == cost_from_scratch(slots, board.picks)
  }
}

test "no single move improves a settled board" {
  (judge, choices) = (gray_judge(), three_options())
  slots = three_slots(choices)
  var board = Board(judge, slots)
  board.place_all([each(0..3), each(0..3), each(0..3)])
  before = board.cost
  board.settle()
  expect board.cost <= before
  for slot in 0..3 {
    for option in 0..3 {
      var picks = copy board.picks
      picks[slot] = option
      expect cost_from_scratch(slots, picks) >= board.cost
    }
  }
}

// An option's harms, essential clashes and clashes in all, asked of the judge a pair at a time.
fn faults_of(board: Board, slot: Size, option: Size) -> List<Int> {
  own = board.slots[slot]
  painted = own.painted(option) else panic("it has a pick")
  others =
    own.fixed + own.neighbors.filter_map(other => board.slots[other].painted(board.picks[other]))
  Fault.all.reversed().map(fault => others.count(other => board.judge.has(fault, other, painted)))
}

test "after any moves, a graver fault counts for more than all of the lesser ones" {
  var rng = random.new(each(0..10))
  judge = essential_judge(edit rng)
  choices = random_options(edit rng)
  slots =
    all_neighbors(choices).map(slot => Slot { ..slot, fixed: [Painted { role: 4, candidate: 4 }] })
  var board = Board(judge, slots)
  for _ in 0..40 {
    (moved, slot) = (rng.below(4), rng.below(4))
    if rng.chance(0.2) {
      board.lift(moved)
    } else {
      board.place(moved, rng.below(choices[moved].count()))
    }

    faults = List.filled_by(choices[slot].count(), option => faults_of(board, slot, option))
    for option, found in faults {
      expect board.severity(slot, option) == (found[0] * 17 + found[1]) * 17 + found[2]
    }

    expect board.cheapest(slot) == faults.find_min_by(found => (found[0], found[1], found[2]))
  }
}

test "a cost can be too large for an Int" {
  design = all_apart(["#000000", "#ffffff!"])
  judge = Judge(Design { ..design, essential: Set.of(design.pairs) }, design.colors())
  options = Options([0, 1], [0, 10_000])
  fixed = List.filled(100_000, Painted { role: 1, candidate: 1 })
  slots = [Slot { role: 0, options, fixed, neighbors: [] }]
  var board = Board(judge, slots)
  board.place(0, 1)
  expect board.cost > Int.max_value()
}
