import random
import ./samples { dim, random_color, red_green, typical }

fn expect_plain_looks(colors: [Rgb], condition: Condition) {
  found = Lights(colors).under(condition)
  for k, seen in colors { expect Lights(colors).looks().look(k) == seen.look() }
  for k, seen in colors { expect found.lane(k).look() == condition.look(seen) }
}

test "each lane has the plain look, for any colors and matrices" (
  first: Rgb,
  others: List<Rgb>,
  condition: Condition,
) {
  expect_plain_looks(([first] + others).first_items(group_size), condition)
}

test "each lane has the plain look, under usual conditions" (seed: u64) {
  var rng = random.new(seed)
  colors = List.filled_by(group_size, _ => random_color(edit rng))
  expect_plain_looks(colors, each(typical(), red_green(), dim()))
}
