// What it means for the roles to be split into clusters.
part of search

// The roles that one must be told apart from.
spec fn others_of(pairs: [Pair], role: Int) -> [Size] {
  claim every other in result { other != role }

  pair = pairs.last() else return []
  earlier = others_of(pairs[..pairs.size - 1], role)
  if pair.first == role {
    earlier + [pair.second]
  } else if pair.second == role {
    earlier + [pair.first]
  } else {
    earlier
  }
}

proof fn others_are_mutual(pairs: [Pair], first: Int, second: Int) {
  claim others_of(pairs, first).count(other => other == second)
    == others_of(pairs, second).count(other => other == first)

  if pairs.size > 0 { others_are_mutual(pairs[..pairs.size - 1], first, second) }
}

spec fn are_neighbors(neighbors: [List<Size>], pairs: [Pair]) -> Bool {
  every role, others in neighbors {
    others == others_of(pairs, role) and every other in others { other < neighbors.size }
  }
}

spec fn is_fixed(options: [Options], role: Int) -> Bool {
  options.get(role) is some(own) and own.changes.size == 1
}

spec fn fixed_among(others: [Size], options: [Options]) -> [Painted] {
  others.filter(other => is_fixed(options, other)).map(other => painted_as(options, other, 0))
}

spec fn free_among(others: [Size], options: [Options]) -> [Size] {
  others.filter(other => not is_fixed(options, other))
}

// Whether a slot has a role's options, and all the others that it must be told apart from.
spec fn is_slot(slot: Slot, role: Int, others: [Size], roles: [Size], options: [Options]) -> Bool {
  0 <= role < options.size
    and slot.role == role
    and identical(slot.options, options[role])
    and slot.fixed == fixed_among(others, options)
    and (every neighbor in slot.neighbors { neighbor < roles.size })
    and slot.neighbors.map(neighbor => roles.get(neighbor) else 0) == free_among(others, options)
}

spec fn Cluster.is_whole(self, options: [Options], pairs: [Pair]) -> Bool {
  @slots.size == @roles.size
    and (every j, role in @roles {
      not is_fixed(options, role) and every i in 0..j { @roles[i] != role }
    })
    and every i, slot in @slots {
      is_slot(slot, @roles[i], others_of(pairs, @roles[i]), @roles, options)
    }
}

spec fn Cluster.has_no_repeats(self) -> Bool {
  every j, role in @roles {
    every i in 0..j { @roles[i] != role }
  }
}

spec fn is_in_any(clusters: [Cluster], role: Int) -> Bool {
  any cluster in clusters { cluster.has(role) }
}

spec fn Cluster.has(self, role: Int) -> Bool {
  any member in @roles { member == role }
}

spec fn are_apart(clusters: [Cluster]) -> Bool {
  every j, cluster in clusters {
    every i in 0..j {
      every role in cluster.roles { not clusters[i].has(role) }
    }
  }
}

// Whether each role that can change is in just one cluster.
spec fn are_clusters(clusters: [Cluster], options: [Options], pairs: [Pair]) -> Bool {
  are_apart(clusters)
    and (every cluster in clusters { cluster.is_whole(options, pairs) })
    and every role in 0..options.size { is_fixed(options, role) or is_in_any(clusters, role) }
}

// Whether no role that's yet to be given a slot is linked to one that has one.
spec fn is_closed(slot_of: [Size?], options: [Options], pairs: [Pair]) -> Bool {
  slot_of.size == options.size and every role, slot in slot_of {
    if slot is none and not is_fixed(options, role) {
      every other in others_of(pairs, role) { other < slot_of.size and slot_of[other] is none }
    }
  }
}

// Whether `slot_of` has gained the position of each of these roles, and nothing else.
spec fn are_noted(roles: [Size], before: [Size?], slot_of: [Size?], options: [Options]) -> Bool {
  slot_of.size == before.size
    and (every i, role in roles {
      role < before.size
        and before[role] is none
        and slot_of[role] == i
        and not is_fixed(options, role)
    })
    and every role, slot in slot_of {
      slot == before[role] or (slot is some(i) and i < roles.size and roles[i] == role)
    }
}

proof fn stays_closed(
  cluster: Cluster,
  before: [Size?],
  slot_of: [Size?],
  options: [Options],
  pairs: [Pair],
) {
  require is_closed(before, options, pairs),
    are_noted(cluster.roles, before, slot_of, options),
    cluster.is_whole(options, pairs)
  claim is_closed(slot_of, options, pairs)

  prove every role, slot in slot_of {
    every other in others_of(pairs, role) {
      if slot is none and not is_fixed(options, role) {
        other < slot_of.size and slot_of[other] is none
      }
    }
  } by {
    if slot_of[other] is some(i) {
      others_are_mutual(pairs, role, other)
      links_are_pairs(cluster, options, pairs, i, role)
      prove cluster.slots[i].neighbors.count(n => (cluster.roles.get(n) else 0) == role) > 0
    }
  }
}

proof fn links_are_pairs(
  cluster: Cluster,
  options: [Options],
  pairs: [Pair],
  slot: Int,
  role: Int,
) {
  require cluster.is_whole(options, pairs),
    0 <= slot < cluster.roles.size,
    not is_fixed(options, role)

  spec others = others_of(pairs, cluster.roles[slot])
  claim cluster.slots[slot].neighbors.count(n => (cluster.roles.get(n) else 0) == role)
    == others.count(other => other == role)

  prove free_among(others, options).count(other => other == role)
    == others.count(other => other == role)
}

proof fn cluster_is_valid(judge: Judge, cluster: Cluster, options: [Options], pairs: [Pair]) {
  require cluster.is_whole(options, pairs)

  spec problem = Problem { judge, slots: cluster.slots }
  claim problem.is_valid()

  spec (roles, size) = (cluster.roles, cluster.roles.size)
  prove every a in 0..size {
    every b in 0..size {
      problem.links(a, b) == others_of(pairs, roles[a]).count(other => other == roles[b])
    }
  } by {
    links_are_pairs(cluster, options, pairs, a, roles[b])
  }

  prove every a in 0..size {
    every b in 0..size { problem.links(a, b) == problem.links(b, a) }
  } by {
    others_are_mutual(pairs, roles[a], roles[b])
  }

  prove every a in 0..size { problem.links(a, a) == 0 }
}
