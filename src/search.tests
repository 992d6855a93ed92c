import ./samples { hex, typical }

// Each gray clashes with itself and the ones next to it.
fn gray_table() -> Clashes {
  Clashes(["#606060", "#707070", "#808080", "#909090"].map(text => hex(text)), [typical()], 8)
}

fn among(candidates: [Candidate]) -> Options {
  Options(candidates, List.filled_by(candidates.size, position => u16(position)))
}

fn chain(length: Size) -> List<Pair> {
  List.filled_by(length - 1, first => Pair { first, second: first + 1 })
}

test "a color takes its nearest option that doesn't clash" {
  expect choose(gray_table(), [among([0]), among([0, 1, 2, 3])], chain(2), 1_000).picks == [0, 2]
}

test "a color stays as it is if no option helps" {
  expect choose(gray_table(), [among([1]), among([1, 0, 2])], chain(2), 1_000).picks == [0, 0]
}

test "a color that can't change separates two clusters" {
  choices = [among([0, 1]), among([0, 2]), among([1]), among([1, 3]), among([3, 0])]
  clusters = clusters_of(choices, chain(5))
  expect clusters.map(cluster => cluster.roles) == [[0, 1], [3, 4]]
  expect clusters[1].slots.map(slot => slot.neighbors) == [[1], [0]]
  expect clusters[1].slots.map(slot => slot.fixed) == [[1], []]
}
