// Why a group of replacements is found whenever one could be undone.
part of search

spec fn Network.score(self, picks: [Size]) -> Score { score_of(@judge, @options, @pairs, picks) }

spec fn Network.says(
  self,
  fault: Fault,
  first: Size,
  first_option: Int,
  second: Size,
  second_option: Int,
) -> Bool {
  @judge.finds(
    fault,
    painted_as(@options, first, first_option),
    painted_as(@options, second, second_option),
  )
}

spec fn Network.is_blocked(self, picks: [Size], role: Size, other: Size, option: Int) -> Bool {
  any fault: Fault {
    @says(fault, role, 0, other, option)
      and not @says(fault, role, picks.get(role) else 0, other, picks.get(other) else 0)
  }
}

spec fn Network.breaks(self, picks: [Size], fewer: [Size], pair: Pair) -> Bool {
  gains_fault(@judge, @options, picks, fewer, pair)
}

spec fn Network.breaks_a_pair(self, picks: [Size], fewer: [Size]) -> Bool {
  any pair in @pairs { @breaks(picks, fewer, pair) }
}

spec fn with_undone(picks: [Size], group: Set<Size>) -> [Size] {
  opaque

  claim result.size == picks.size
  claim every role, pick in picks {
    result[role] == if group.has(role) { 0 } else { pick }
  }

  range_list(0, picks.size)
    .map(role => if Size.of(role) is some(r) and group.has(r) { 0 } else { picks.get(role) else 0 })
}

// Whether `fewer` undoes some changes, any of this role's among them, and breaks no pair.
spec fn Network.does_without(self, picks: [Size], role: Int, fewer: [Size]) -> Bool {
  only_undoes(picks, fewer) and fewer.get(role) == 0 and not @breaks_a_pair(picks, fewer)
}

spec fn Network.cannot_go_back(self, picks: [Size], role: Int) -> Bool {
  every fewer: List<Size> { not @does_without(picks, role, fewer) }
}

// Whether the role can't go back unless the other does too.
spec fn Network.must_follow(self, picks: [Size], role: Int, other: Int) -> Bool {
  every fewer: List<Size> {
    if @does_without(picks, role, fewer) { fewer.get(other) == 0 }
  }
}

// Whether any change to a role is needed, both by itself and as one of a group.
spec fn Network.needs(self, picks: [Size], role: Int) -> Bool {
  pick = picks.get(role) else return true
  pick == 0
    or (@score(picks.with_item_at(role, 0)).has_worse_faults_than(@score(picks))
      and @cannot_go_back(picks, role))
}

// Whether a pair would gain a fault if `next` went back with a group.
spec fn Network.is_in_way(self, picks: [Size], group: Set<Size>, next: Size, other: Size) -> Bool {
  @is_blocked(picks, next, other, if group.has(other) { 0 } else { picks.get(other) else 0 })
}

// Whether each pair that would break if the group went back has a role that's waiting to join it.
spec fn Network.awaits(self, picks: [Size], group: Set<Size>, waiting: [Size]) -> Bool {
  every pair in @pairs {
    if @breaks(picks, with_undone(picks, group), pair) {
      (waiting.has(pair.first) and not group.has(pair.first))
        or (waiting.has(pair.second) and not group.has(pair.second))
    }
  }
}

proof fn others_are_paired(pairs: [Pair], role: Int, other: Size) {
  claim others_of(pairs, role).has(other) == any pair in pairs {
    (pair.first == role and pair.second == other) or (pair.first == other and pair.second == role)
  }

  if pairs.size > 0 { others_are_paired(pairs[..pairs.size - 1], role, other) }
}

proof fn is_mutual(network: Network, first: Size, option: Int, second: Size, other_option: Int) {
  claim every fault: Fault {
    network.says(fault, first, option, second, other_option)
      == network.says(fault, second, other_option, first, option)
  }

  network.judge.is_mutual(
    painted_as(network.options, first, option),
    painted_as(network.options, second, other_option),
  )
}

// If `next` goes back, then a neighbor can't keep an option that's in its way.
proof fn neighbor_follows(
  network: Network,
  picks: [Size],
  role: Int,
  next: Size,
  other: Size,
  option: Size,
) {
  require next < picks.size, other < picks.size, others_of(network.pairs, next).has(other)
  require network.must_follow(picks, role, next)
  require network.is_blocked(picks, next, other, option)
  claim every fewer: List<Size> {
    if network.does_without(picks, role, fewer) { fewer.get(other) != option }
  }

  others_are_paired(network.pairs, next, other)
  is_mutual(network, next, 0, other, option)
  is_mutual(network, next, picks[next], other, picks[other])
}

proof fn still_awaits(
  network: Network,
  picks: [Size],
  next: Size,
  group_before: Set<Size>,
  waiting_before: [Size],
  group: Set<Size>,
  waiting: [Size],
) {
  require next < picks.size,
    picks.size == network.options.size,
    network.awaits(picks, group_before, waiting_before)
  require every other: Size {
    group.has(other) == (other == next or group_before.has(other))
  }

  require every other in waiting_before { other == next or waiting.has(other) }
  require every other in others_of(network.pairs, next) {
    if network.is_in_way(picks, group_before, next, other) {
      waiting.has(other) and not group_before.has(other)
    }
  }

  claim network.awaits(picks, group, waiting)

  prove every pair in network.pairs {
    if network.breaks(picks, with_undone(picks, group), pair) {
      (waiting.has(pair.first) and not group.has(pair.first))
        or (waiting.has(pair.second) and not group.has(pair.second))
    }
  } by {
    others_are_paired(network.pairs, next, pair.first)
    others_are_paired(network.pairs, next, pair.second)
    is_mutual(network, next, 0, pair.first, with_undone(picks, group_before)[pair.first])
    is_mutual(network, next, picks[next], pair.first, picks[pair.first])
    spec (before, after) = (with_undone(picks, group_before), with_undone(picks, group))
    prove if pair.first == next {
      network.breaks(picks, after, pair)
        == network.is_in_way(picks, group_before, next, pair.second)
    } else if pair.second == next {
      network.breaks(picks, after, pair) == network.is_in_way(picks, group_before, next, pair.first)
    } else {
      network.breaks(picks, after, pair) == network.breaks(picks, before, pair)
    }
  }
}

proof fn no_fault_is_added(network: Network, picks: [Size], fewer: [Size]) {
  require not network.breaks_a_pair(picks, fewer)
  claim not network.score(fewer).has_worse_faults_than(network.score(picks))

  spec (judge, options) = (network.judge, network.options)
  prove every fault: Fault {
    fault_count(judge, fault, options, network.pairs, fewer)
      <= fault_count(judge, fault, options, network.pairs, picks)
  }
}

proof fn undoing_lowers_change(network: Network, picks: [Size], fewer: [Size]) {
  require are_picks(network.options, picks), only_undoes(picks, fewer)
  claim are_picks(network.options, fewer),
    network.score(fewer).change <= network.score(picks).change
}

proof fn every_group_is_needed(network: Network, picks: [Size]) {
  require every role in 0..picks.size { network.needs(picks, role) }
  claim every fewer: List<Size> {
    if only_undoes(picks, fewer) and fewer != picks { network.breaks_a_pair(picks, fewer) }
  }
}
