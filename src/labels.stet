// Decides which colors need a pattern or a label, so that the pairs that color alone can't
// separate can still be told apart.
import ./design { Pair, Role }
import ./verdict { Unresolved }

// A pattern or a label that a role needs. If the role is bare, `reason` has the words that follow
// its name to say why. Otherwise it's empty.
pub data Label { reason: Text }

// Returns each role's label, if it needs one.
pub fn of_roles(roles: [Role], unresolved: [Unresolved]) -> List<Label?> {
  require every listed in unresolved { listed.pair.second < roles.size }
  claim result.map(label => label is not none) == needed(roles, unresolved)

  has_label = needed(roles, unresolved)
  partners = bare_partners(roles, unresolved)
  List.filled_by(roles.size, i => {
    if has_label[i] { Label { reason: reason_for(roles, partners[i]) } } else { none }
  })
}

// The other role of a pair, if this one is in it.
spec fn partner(pair: Pair, role: Int) -> Size? {
  if role == pair.first { pair.second } else if role == pair.second { pair.first } else { none }
}

// Whether a role isn't bare, and is left unresolved against one that is.
spec fn stands_in(roles: [Role], unresolved: [Unresolved], role: Int) -> Bool {
  roles.get(role)?.bare == false and any listed in unresolved {
    partner(listed.pair, role) is some(other) and roles.get(other)?.bare == true
  }
}

// Returns whether each role needs one. None that does could go without. Every pair gets one, so a
// bare role does too if that's the only way: when its pair is with another bare role.
fn needed(roles: [Role], unresolved: [Unresolved]) -> List<Bool> {
  require every listed in unresolved { listed.pair.second < roles.size }
  claim result.size == roles.size

  // Every pair has a label.
  claim every listed in unresolved { result[listed.pair.first] or result[listed.pair.second] }

  // Each role that's left unresolved against a bare one is labeled, unless it's bare too.
  claim every listed in unresolved {
    (first, second) = (listed.pair.first, listed.pair.second)
    (if roles[first].bare and not roles[second].bare { result[second] })
      and (if roles[second].bare and not roles[first].bare { result[first] })
  }

  // A bare role is labeled only for a pair with another bare one, which would otherwise have none.
  claim every i, role in roles {
    if role.bare and result[i] {
      any listed in unresolved {
        partner(listed.pair, i) is some(other) and roles[other].bare and not result[other]
      }
    }
  }

  // No label is spare: each is its pair's only one, or the only one that isn't on a bare role.
  claim every i, role in roles {
    if result[i] {
      any listed in unresolved {
        partner(listed.pair, i) is some(other)
          and (not result[other] or (roles[other].bare and not role.bare))
      }
    }
  }

  // A role of a lower rank stays plain if it can. That's one in fewer pairs, so that a label serves
  // many, or else a locked one, which is likelier to be a wall or an official sign.
  var pair_counts = List.filled(roles.size, 0)
  for listed in unresolved {
    pair_counts[listed.pair.first] += 1
    pair_counts[listed.pair.second] += 1
  }

  ranks = List.filled_by(roles.size, i => (pair_counts[i], not roles[i].locked, i))

  // A bare role's partner takes the label in its place, whatever their ranks.
  var has_label = List.filled(roles.size, false)
  for listed in unresolved {
    invariant every i in 0..roles.size {
      if has_label[i] { stands_in(roles, unresolved, i) }
    }

    (first, second) = (listed.pair.first, listed.pair.second)
    if roles[first].bare != roles[second].bare {
      has_label[if roles[first].bare { second } else { first }] = true
    }
  }

  // In this order, it's known whether a pair's lower role has a label before that pair comes up.
  in_order =
    unresolved.sorted_by(listed => min(ranks[listed.pair.first], ranks[listed.pair.second]))
  spec stand_ins = has_label
  for at, listed in in_order {
    // A label from this loop is never spare, since its lower partner goes without to the end.
    invariant every i in 0..roles.size {
      if has_label[i] and not stand_ins[i] {
        any done in in_order[..at] {
          partner(done.pair, i) is some(other) and not has_label[other] and ranks[other] < ranks[i]
        }
      }
    }

    (first, second) = (listed.pair.first, listed.pair.second)
    if has_label[first] or has_label[second] { continue }
    has_label[if ranks[first] < ranks[second] { second } else { first }] = true
  }

  has_label
}

fn reason_for(roles: [Role], partners: [Size]) -> Text {
  if partners.is_empty() { return "" }
  names = partners.sorted().map(other => Text(roles[other].name)).join(", ")
  " (bare, but so {if partners.size == 1 { "is" } else { "are" }} {names})"
}

// Returns, for each bare role, the bare roles that it's left unresolved against.
fn bare_partners(roles: [Role], unresolved: [Unresolved]) -> List<List<Size>> {
  var partners = List.filled(roles.size, List<Size>())
  for listed in unresolved {
    (first, second) = (listed.pair.first, listed.pair.second)
    if roles[first].bare and roles[second].bare {
      partners[first].push(second)
      partners[second].push(first)
    }
  }

  partners
}
