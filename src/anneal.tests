import ./clashes { Clashes }
import ./color { Rgb }
import ./judge { Judge }
import ./samples { all_neighbors, random_options, random_judge, typical }

// Six neighbors all want the darkest of six grays, and each gray clashes only with itself. Slot n
// can reach only the first 6 - n grays, so there's just one way to have no clash.
fn staircase() -> (Judge, List<Options>) {
  grays = List.filled_by(6, n => Rgb { red: u8(50 * n), green: u8(50 * n), blue: u8(50 * n) })
  choices = List.filled_by(6, n => {
    Options(List.filled_by(6 - n, gray => u32(gray)), List.filled_by(6 - n, gray => u16(10 * gray)))
  })

  (Judge.plain(Clashes(grays, [typical()], 5)), choices)
}

test "annealing finds a solution that single moves don't" {
  (judge, choices) = staircase()
  slots = all_neighbors(choices)
  var stuck = Board(judge, slots)
  stuck.place_all(slots.map(_ => 0))
  stuck.settle()
  expect stuck.cost >= stuck.penalty

  found = search(Board(judge, slots), stuck.solution(), u64(each(0..5)), each(3, 10), 1_000_000)
  expect found == Solution { picks: [5, 4, 3, 2, 1, 0], cost: 150 }
}

test "annealing never returns something worse than it was given" {
  (judge, choices) = staircase()
  slots = all_neighbors(choices)
  best = Solution { picks: [5, 4, 3, 2, 1, 0], cost: 150 }
  expect search(Board(judge, slots), best, u64(each(0..20)), 3, each(0, 2_000)) == best
}

test "a turn picks the first option with the lowest energy" {
  var rng = random.new(each(0..10)), scratch = [no_bits; 2]
  judge = random_judge(edit rng)
  for _ in 0..30 {
    choices = random_options(edit rng)
    slots = all_neighbors(choices)
    var board = Board(judge, slots)
    for slot in 1..4 { board.place(slot, rng.below(choices[slot].count())) }

    // These are round numbers, so that energies often tie.
    noise = List.filled_by(200 + block_size, _ => F32(rng.between(-8, 2)))
    turn = Turn { clash_size: 16.0, heat: F32(rng.below(9)) / 16.0, noise, least_noise: -8.0 }
    energies = List.filled_by(choices[0].count(), k => {
      F32(board.severity(0, k)) + F32(choices[0].changes[k]) / 16.0 + turn.heat * noise[k]
    })

    expect lowest_energy(board, 0, turn, edit scratch) == energies.find_min_by(energy => energy)
  }
}
