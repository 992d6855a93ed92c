import ./board { Slot }
import ./clashes { Clashes }
import ./color { Rgb }
import ./samples { typical }

// Six neighbors all want the darkest of six grays, and each gray clashes only with itself. Slot n
// can reach only the first 6 - n grays, so there's just one way to have no clash.
fn staircase() -> (Clashes, List<Options>) {
  grays = List.filled_by(6, n => Rgb { red: u8(50 * n), green: u8(50 * n), blue: u8(50 * n) })
  choices = List.filled_by(6, n => {
    Options(List.filled_by(6 - n, gray => u32(gray)), List.filled_by(6 - n, gray => u16(10 * gray)))
  })

  (Clashes(grays, [typical()], 5), choices)
}

fn all_neighbors(choices: [Options]) -> List<Slot> {
  var slots = List<Slot>()
  for n in 0..choices.size {
    neighbors = List<Size>.filled_by(choices.size, other => other).filter(other => other != n)
    slots.push(Slot { options: choices[n], fixed: [], neighbors })
  }

  slots
}

test "annealing finds a solution that single moves don't" {
  (table, choices) = staircase()
  slots = all_neighbors(choices)
  var stuck = Board(table, slots)
  stuck.place_all(slots.map(_ => 0))
  stuck.settle()
  expect stuck.cost >= stuck.penalty

  found = search(Board(table, slots), stuck.solution(), u64(each(0..5)), each(3, 10), 1_000_000)
  expect found == Solution { picks: [5, 4, 3, 2, 1, 0], cost: 150 }
}

test "annealing never returns something worse than it was given" {
  (table, choices) = staircase()
  slots = all_neighbors(choices)
  best = Solution { picks: [5, 4, 3, 2, 1, 0], cost: 150 }
  expect search(Board(table, slots), best, u64(each(0..20)), 3, each(0, 2_000)) == best
}
