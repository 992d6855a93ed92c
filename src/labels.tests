import ./design { Pair }
import ./samples { all_apart }
import ./verdict { Closest }

fn failing(pairs: [(Size, Size)]) -> List<Unresolved> {
  pairs.map(((first, second)) => Unresolved {
    pair: Pair { first, second },
    closest: Closest { condition: 0, distance: 0 },
    as_designed: 0,
  })
}

fn five_roles() -> List<Role> {
  all_apart(["#000000", "#000000", "#000000", "#000000", "#000000!"]).roles
}

test "one label serves all the pairs that share a color" {
  expect needed(five_roles(), failing([(0, 1), (1, 2), (1, 3)]))
    == [false, true, false, false, false]
}

test "a locked color stays plain if the other will do as well" {
  expect needed(five_roles(), failing([(3, 4)])) == [false, false, false, true, false]
}

test "on every graph of five colors, each pair has a label and each label is needed" {
  all_pairs = all_apart(List.filled(5, "#000000"[..])).pairs
  for subset in 0..1 << 10 {
    var pairs = List<(Size, Size)>()
    for i, pair in all_pairs {
      if (subset >> i) & 1 == 1 { pairs.push((pair.first, pair.second)) }
    }

    has_label = needed(five_roles(), failing(pairs))
    expect pairs.all(((a, b)) => has_label[a] or has_label[b])
    for role in 0..5 {
      expect has_label[role] == pairs.any(
        ((a, b)) => (a == role and not has_label[b]) or (b == role and not has_label[a])
      )
    }
  }
}
