// Decides which colors need a pattern or a label, so that the pairs that color alone can't
// separate can still be told apart.
import ./design { Role }
import ./verdict { Unresolved }

// Returns whether each role needs one. None that does could go without. Every pair gets one, so a
// bare role does too if that's the only way: when its pair is with another bare role.
pub fn needed(roles: [Role], unresolved: [Unresolved]) -> List<Bool> {
  require every listed in unresolved { listed.pair.second < roles.size }
  claim result.size == roles.size
  claim every listed in unresolved { result[listed.pair.first] or result[listed.pair.second] }

  // A role of a lower rank stays plain if it can. That's one in fewer pairs, so that a label serves
  // many, or else a locked one, which is likelier to be a wall or an official sign.
  var pair_counts = List.filled(roles.size, 0)
  for listed in unresolved {
    pair_counts[listed.pair.first] += 1
    pair_counts[listed.pair.second] += 1
  }

  ranks = List.filled_by(roles.size, i => (pair_counts[i], not roles[i].locked, i))

  // A bare role's partner takes the label in its place, whatever their ranks.
  var has_label = List.filled(roles.size, false)
  for listed in unresolved {
    (first, second) = (listed.pair.first, listed.pair.second)
    if roles[first].bare != roles[second].bare {
      has_label[if roles[first].bare { second } else { first }] = true
    }
  }

  // In this order, it's known whether a pair's lower role has a label before that pair comes up.
  in_order =
    unresolved.sorted_by(listed => min(ranks[listed.pair.first], ranks[listed.pair.second]))
  for listed in in_order {
    (first, second) = (listed.pair.first, listed.pair.second)
    if has_label[first] or has_label[second] { continue }
    has_label[if ranks[first] < ranks[second] { second } else { first }] = true
  }

  has_label
}
