import ./design { Pair }
import ./samples { all_apart }
import ./verdict { Closest }

fn failing(pairs: [(Size, Size)]) -> List<Unresolved> {
  pairs.map(((first, second)) => Unresolved {
    pair: Pair { first, second },
    closest: Closest { condition: 0, distance: 0 },
    as_designed: 0,
  })
}

fn five_roles() -> List<Role> {
  all_apart(["#000000", "#000000", "#000000", "#000000", "#000000!"]).roles
}

test "one label serves all the pairs that share a color" {
  expect needed(five_roles(), failing([(0, 1), (1, 2), (1, 3)]))
    == [false, true, false, false, false]
}

test "a locked color stays plain if the other will do as well" {
  expect needed(five_roles(), failing([(3, 4)])) == [false, false, false, true, false]
}

// Returns every set of pairs among five roles.
fn every_graph() -> List<List<(Size, Size)>> {
  all_pairs = all_apart(List.filled(5, "#000000"[..])).pairs
  List.filled_by(1 << 10, subset => {
    var pairs = List<(Size, Size)>()
    for i, pair in all_pairs {
      if (subset >> i) & 1 == 1 { pairs.push((pair.first, pair.second)) }
    }

    pairs
  })
}

test "on every graph of five colors, each pair has a label and each label is needed" {
  for pairs in every_graph() {
    has_label = needed(five_roles(), failing(pairs))
    expect pairs.all(((a, b)) => has_label[a] or has_label[b])
    for role in 0..5 {
      expect has_label[role] == pairs.any(
        ((a, b)) => (a == role and not has_label[b]) or (b == role and not has_label[a])
      )
    }
  }
}

// Returns which of the five roles are labeled, if these are bare.
fn labeled(bare: [Size], pairs: [(Size, Size)]) -> List<Size> {
  var roles = five_roles()
  for i in bare { roles[i].bare = true }
  has_label = needed(roles, failing(pairs))
  List<Size>.filled_by(5, i => i).filter(i => has_label[i])
}

test "a bare color's partners are labeled in its place, locked or not" {
  expect labeled([1], [(0, 1), (1, 2), (1, 4)]) == [0, 2, 4]
}

test "a pair that already has a label counts toward which color goes without" {
  // 2 would win a tie with 3, but its pair with 1 counts, though 1 is labeled for the bare 0.
  expect labeled([0], [(0, 1), (1, 2), (2, 3)]) == [1, 2]
}

test "two bare colors that fail together still get one label, by the usual preference" {
  expect labeled([0, 1], [(0, 1)]) == [1]
  expect labeled([3, 4], [(3, 4)]) == [3]
  expect labeled([0, 1, 2], [(0, 1), (0, 2)]) == [0]
}

test "a bare color that has to be labeled doesn't stand in for a partner that isn't bare" {
  expect labeled([0, 1], [(0, 1), (1, 2)]) == [1, 2]
}

// The plain version gives each color its turn to go without, starting with the bare ones.
fn plain_labels(roles: [Role], pairs: [(Size, Size)]) -> List<Bool> {
  partners = List.filled_by(roles.size, i => {
    pairs.filter(((a, b)) => a == i or b == i).map(((a, b)) => if a == i { b } else { a })
  })

  turns = List<Size>
    .filled_by(roles.size, i => i)
    .sorted_by(i => (not roles[i].bare, partners[i].size, not roles[i].locked))
  var has_label = List.filled(roles.size, true)
  for i in turns {
    has_label[i] =
      partners[i].any(other => not has_label[other] or (roles[other].bare and not roles[i].bare))
  }

  has_label
}

test "on every graph of five colors, whichever are bare, the labels are the plain version's" {
  var roles = five_roles()
  bare = each(0..1 << 5)
  for i, edit role in roles { role.bare = (bare >> i) & 1 == 1 }
  for pairs in every_graph() {
    expect needed(roles, failing(pairs)) == plain_labels(roles, pairs)
  }
}
