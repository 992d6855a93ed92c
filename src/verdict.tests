import ./samples { all_apart, hex, typical }

fn failures(design: Design) -> List<Text> {
  unresolved(design, design.colors()).map(listed => {
    "{listed.pair.first}{listed.pair.second} {design.conditions[listed.closest.condition].name}"
  })
}

test "one condition is enough to defeat a pair" {
  expect failures(all_apart(["#ff0000", "#0000ff", "#00ff00"])) == ["02 red-green"]
}

test "the condition that's named is the worst, or the first of a tie" {
  expect failures(all_apart(["#808080", "#909090"])) == ["01 dim"]
  expect failures(all_apart(["#808080", "#808080"])) == ["01 typical"]
}

test "a pair that's exactly at the threshold passes" {
  design = Design { ..all_apart(["#000000", "#ffffff"]), conditions: [typical()] }
  expect failures(Design { ..design, threshold: 100 }).is_empty()
  expect failures(Design { ..design, threshold: 100.01 }) == ["01 typical"]
}

test "colors that needn't be told apart may be the same" {
  design = all_apart(["#000000", "#ffffff", "#000000"])
  expect failures(Design { ..design, pairs: [Pair { first: 0, second: 1 }] }).is_empty()
}

test "the order of two colors doesn't matter" (first: Rgb, second: Rgb, condition: Condition) {
  expect closest(first, second, [typical(), condition])
    == closest(second, first, [typical(), condition])
}

test "a pair that was exactly at the threshold is newly failing once it's closer" {
  design = Design { ..all_apart(["#000000", "#ffffff"]), conditions: [typical()] }
  (threshold, is_new) = each((Threshold.units(10_000), true), (Threshold.units(10_001), false))
  failing = unresolved(Design { ..design, threshold }, [hex("#000000"), hex("#fefefe")])
  [worse] = made_worse(threshold, failing) else panic("the pair is closer")
  expect worse.as_designed == 100 and worse.is_newly_failing(threshold) == is_new
}

test "two colors that trade places are no worse" {
  design = all_apart(["#808080", "#909090"])
  failing = unresolved(design, design.colors().reversed())
  expect failing.size == 1 and made_worse(design.threshold, failing).is_empty()
}
