import ./samples { gray_judge }

fn among(candidates: [Candidate]) -> Options {
  Options(candidates, List.filled_by(candidates.size, position => u16(position)))
}

fn chain(length: Size) -> List<Pair> {
  List.filled_by(length - 1, first => Pair { first, second: first + 1 })
}

test "a color takes its nearest option that doesn't clash" {
  expect choose(gray_judge(), [among([0]), among([0, 1, 2, 3])], chain(2), 1_000).picks == [0, 2]
}

test "a color stays as it is if no option helps" {
  expect choose(gray_judge(), [among([1]), among([1, 0, 2])], chain(2), 1_000).picks == [0, 0]
}

test "a color that can't change separates two clusters" {
  choices = [among([0, 1]), among([0, 2]), among([1]), among([1, 3]), among([3, 0])]
  clusters = clusters_of(choices, chain(5))
  expect clusters.map(cluster => cluster.roles) == [[0, 1], [3, 4]]
  expect clusters[1].slots.map(slot => slot.neighbors) == [[1], [0]]
  expect clusters[1].slots.map(slot => slot.fixed) == [[Painted { role: 2, candidate: 1 }], []]
}

fn without_spares(choices: [Options], take picks: List<Size>) -> List<Size> {
  Network(gray_judge(), choices, chain(choices.size)).undo_spares(edit picks)
  picks
}

test "colors that have only made room for each other all go back" {
  expect without_spares([among([0, 3]), among([3, 0]), among([0, 3])], [1, 1, 1]) == [0, 0, 0]
}

test "a color stays repainted if it makes room for one that had to move" {
  expect without_spares([among([0, 3]), among([3, 0]), among([3])], [1, 1, 0]) == [1, 1, 0]
}

test "a color goes back if it only swaps one failing pair for another" {
  expect without_spares([among([0]), among([0, 3]), among([3])], [0, 1, 0]) == [0, 0, 0]
}
