import random
import ./samples { all_neighbors, random_options, random_judge }

fn plain_quote(board: Board, first: Size, wish: Size, second: Size, other_wish: Size) -> Quote {
  (own, others) = (board.slots[first].options, board.slots[second].options)
  var found = Quote { price: board.penalty, steps: 0, last_options_steps: 0 }
  for option, change in own.changes {
    if Int(change) - own.changes[wish] >= found.price { break }
    paid = board.cost_of(first, option) - board.cost_of(first, wish)
    found.last_options_steps = 1
    for other, other_change in others.changes {
      if paid + max(Int(other_change) - others.changes[other_wish], 0) >= found.price { break }
      found.last_options_steps += 1
      if not board.judge.table.has(own.candidate(option), others.candidate(other)) {
        extra = board.cost_of(second, other) - board.cost_of(second, other_wish)
        found.price = Int(min(found.price, paid + extra))
      }
    }

    found.steps += found.last_options_steps
  }

  found
}

test "a quote has the plain search's price and steps" {
  var rng = random.new(each(0..10))
  judge = random_judge(edit rng)
  for _ in 0..30 {
    choices = random_options(edit rng)
    slots = all_neighbors(choices)
    var board = Board(judge, slots)
    for slot in 2..4 { board.place(slot, rng.below(choices[slot].count())) }
    wish = board.cheapest(0)
    other_wish = board.cheapest(1)
    expect quote(board, Contenders(board, 0, wish), Contenders(board, 1, other_wish))
      == plain_quote(board, 0, wish, 1, other_wish)
  }
}
