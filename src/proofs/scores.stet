// Why the best picks for each cluster are the best for the whole design.
part of search

// What `solve` finds for one cluster.
spec fn is_solved(problem: Problem, outcome: Outcome) -> Bool {
  picks = placed(outcome.solution.picks)
  outcome.solution.solves(problem)
    and (every slot in 0..picks.size { has_wish(problem, picks, slot) })
    and every rival: List<Size> {
      if problem.allows(placed(rival)) and (outcome.is_best or is_unchanged(rival)) {
        problem.cost(picks) <= problem.cost(placed(rival))
      }
    }
}

spec fn are_solved(judge: Judge, clusters: [Cluster], outcomes: [Outcome]) -> Bool {
  outcomes.size == clusters.size and every i, cluster in clusters {
    is_solved(Problem { judge, slots: cluster.slots }, outcomes[i])
  }
}

spec fn has_pick(picks: [Size], role: Int, outcomes: [Outcome], cluster: Int, slot: Int) -> Bool {
  picks.get(role) is some(pick)
    and outcomes.get(cluster) is some(outcome)
    and outcome.solution.picks.get(slot) == pick
}

spec fn are_gathered(picks: [Size], clusters: [Cluster], outcomes: [Outcome]) -> Bool {
  (every i, cluster in clusters {
    every slot, role in cluster.roles { has_pick(picks, role, outcomes, i, slot) }
  }) and every role, pick in picks { pick == 0 or is_in_any(clusters, role) }
}

// A cluster's part of the picks.
spec fn Cluster.part(self, picks: [Size]) -> List<Size> {
  opaque

  claim result.size == @roles.size,
    every slot, role in @roles { result[slot] == (picks.get(role) else 0) }

  @roles.map(role => picks.get(role) else 0)
}

spec fn Cluster.score(self, judge: Judge, picks: [Size]) -> Score {
  problem = Problem { judge, slots: @slots }
  Score {
    harms: problem.total_faults(:harm, placed(@part(picks)), @slots.size),
    essential: problem.total_faults(:essential_clash, placed(@part(picks)), @slots.size),
    failures: problem.total_faults(:clash, placed(@part(picks)), @slots.size),
    change: problem.total_change(placed(@part(picks)), @slots.size),
  }
}

// How many of some others have a fault with a role's candidate.
spec fn faults_among(
  judge: Judge,
  fault: Fault,
  options: [Options],
  picks: [Size],
  others: [Size],
  own: Painted,
) -> Int {
  others.count(
    other => judge.finds(fault, painted_as(options, other, picks.get(other) else 0), own)
  )
}

proof fn move_changes_faults(
  judge: Judge,
  options: [Options],
  pairs: [Pair],
  picks: [Size],
  role: Size,
  option: Size,
) {
  require role < picks.size

  spec after = picks.with_item_at(role, option)
  spec others = others_of(pairs, role)
  spec (was, now) = (painted_as(options, role, picks[role]), painted_as(options, role, option))
  claim every fault: Fault {
    fault_count(judge, fault, options, pairs, after)
        - fault_count(judge, fault, options, pairs, picks)
      == faults_among(judge, fault, options, picks, others, now)
        - faults_among(judge, fault, options, picks, others, was)
  }

  if pairs.last() is some(pair) {
    move_changes_faults(judge, options, pairs[..pairs.size - 1], picks, role, option)
    spec second = painted_as(options, pair.second, picks.get(pair.second) else 0)
    judge.is_mutual(second, now)
    judge.is_mutual(second, was)
  }
}

// A slot's count of faults leaves out none of its role's pairs.
proof fn slot_counts_all(
  judge: Judge,
  fault: Fault,
  options: [Options],
  pairs: [Pair],
  cluster: Cluster,
  picks: [Size],
  slot: Int,
  option: Int,
) {
  require cluster.is_whole(options, pairs),
    are_picks(options, picks),
    0 <= slot < cluster.roles.size

  spec problem = Problem { judge, slots: cluster.slots }
  spec others = others_of(pairs, cluster.roles[slot])
  spec painted = painted_as(options, cluster.roles[slot], option)
  claim problem.faults_before(fault, placed(cluster.part(picks)), slot, option, cluster.slots.size)
    == faults_among(judge, fault, options, picks, others, painted)

  spec (own, part) = (cluster.slots[slot], placed(cluster.part(picks)))
  prove is_slot(own, cluster.roles[slot], others, cluster.roles, options)
  fixed_and_free_are_all(judge, fault, options, picks, others, painted)
  prove every other in own.neighbors {
    problem.hits(fault, part, other, painted) == judge.finds(
      fault,
      painted_as(
        options,
        cluster.roles.get(other) else 0,
        picks.get(cluster.roles.get(other) else 0) else 0,
      ),
      painted,
    )
  }
}

proof fn fixed_and_free_are_all(
  judge: Judge,
  fault: Fault,
  options: [Options],
  picks: [Size],
  others: [Size],
  own: Painted,
) {
  require are_picks(options, picks)
  claim faults_among(judge, fault, options, picks, others, own)
    == fixed_among(others, options).count(other => judge.finds(fault, other, own))
      + faults_among(judge, fault, options, picks, free_among(others, options), own)

  if others.size > 0 {
    fixed_and_free_are_all(judge, fault, options, picks, others[..others.size - 1], own)
  }
}

// Whether going from one set of picks to another changes the design's score just as it does a
// cluster's.
spec fn differ_alike(
  judge: Judge,
  options: [Options],
  pairs: [Pair],
  cluster: Cluster,
  first: [Size],
  second: [Size],
) -> Bool {
  (whole, other_whole) =
    (score_of(judge, options, pairs, first), score_of(judge, options, pairs, second))
  (part, other_part) = (cluster.score(judge, first), cluster.score(judge, second))
  whole.harms - other_whole.harms == part.harms - other_part.harms
    and whole.essential - other_whole.essential == part.essential - other_part.essential
    and whole.failures - other_whole.failures == part.failures - other_part.failures
    and whole.change - other_whole.change == part.change - other_part.change
}

proof fn move_changes_both(
  judge: Judge,
  options: [Options],
  pairs: [Pair],
  cluster: Cluster,
  picks: [Size],
  slot: Int,
  option: Size,
) {
  require cluster.is_whole(options, pairs),
    are_picks(options, picks),
    0 <= slot < cluster.roles.size

  spec role = cluster.roles[slot]
  claim role < picks.size
    and differ_alike(judge, options, pairs, cluster, picks, picks.with_item_at(role, option))

  spec (problem, part) = (Problem { judge, slots: cluster.slots }, placed(cluster.part(picks)))
  spec after = picks.with_item_at(role, option)
  prove placed(cluster.part(after)) == part.with_item_at(slot, option)
  cluster_is_valid(judge, cluster, options, pairs)
  costs.move_changes_change(problem, part, slot, option, part.size)
  move_changes_faults(judge, options, pairs, picks, role, option)
  prove every fault: Fault {
    fault_count(judge, fault, options, pairs, after)
        - fault_count(judge, fault, options, pairs, picks)
      == problem.total_faults(fault, part.with_item_at(slot, option), part.size)
        - problem.total_faults(fault, part, part.size)
  } by {
    costs.move_changes_total(problem, fault, part, slot, option, part.size)
    slot_counts_all(judge, fault, options, pairs, cluster, picks, slot, option)
    slot_counts_all(judge, fault, options, pairs, cluster, picks, slot, picks[role])
  }

  move_changes_sum(options, picks, role, option, options.size)
}

proof fn move_changes_sum(options: [Options], picks: [Size], moved: Int, option: Size, end: Int) {
  require 0 <= moved < picks.size, end >= 0
  decreases end

  spec after = picks.with_item_at(moved, option)
  claim range_list(0, end).sum(role => change_of(options, role, after.get(role) else 0))
    == range_list(0, end).sum(role => change_of(options, role, picks.get(role) else 0))
      + if moved < end {
        change_of(options, moved, option) - change_of(options, moved, picks[moved])
      } else {
        0
      }

  if end > 0 { move_changes_sum(options, picks, moved, option, end - 1) }
}

// It goes from the rival's picks to ours a slot at a time.
proof fn moves_change_both(
  judge: Judge,
  options: [Options],
  pairs: [Pair],
  cluster: Cluster,
  picks: [Size],
  rival: [Size],
  end: Int,
) {
  require cluster.is_whole(options, pairs),
    are_picks(options, picks),
    are_picks(options, rival),
    0 <= end <= cluster.roles.size
  require every role, pick in picks {
    pick == rival[role] or any slot in 0..end { cluster.roles[slot] == role }
  }

  decreases end
  claim differ_alike(judge, options, pairs, cluster, picks, rival)

  if end > 0 {
    spec role = cluster.roles[end - 1]
    move_changes_both(judge, options, pairs, cluster, rival, end - 1, picks.get(role) else 0)
    moves_change_both(
      judge,
      options,
      pairs,
      cluster,
      picks,
      rival.with_item_at(role, picks[role]),
      end - 1,
    )
  }
}

// And here a cluster at a time.
proof fn clusters_add_up(
  judge: Judge,
  options: [Options],
  pairs: [Pair],
  clusters: [Cluster],
  picks: [Size],
  rival: [Size],
) {
  require are_apart(clusters), are_picks(options, picks), are_picks(options, rival)
  require every cluster in clusters {
    cluster.is_whole(options, pairs)
      and cluster.score(judge, picks).is_no_worse_than(cluster.score(judge, rival))
  }

  require every role, pick in picks { pick == rival[role] or is_in_any(clusters, role) }
  decreases clusters.size
  claim score_of(judge, options, pairs, picks)
    .is_no_worse_than(score_of(judge, options, pairs, rival))

  if clusters.size == 0 { return }

  spec (last, rest) = (clusters[clusters.size - 1], clusters[..clusters.size - 1])
  spec mixed = last.mixed(picks, rival)
  prove last.part(mixed) == last.part(picks)
  prove every cluster in rest { cluster.part(mixed) == cluster.part(rival) }
  moves_change_both(judge, options, pairs, last, mixed, rival, last.roles.size)
  clusters_add_up(judge, options, pairs, rest, picks, mixed)
}

spec fn Cluster.mixed(self, inside: [Size], outside: [Size]) -> [Size] {
  opaque

  claim result.size == outside.size
  claim every role, pick in result {
    pick == if @has(role) { inside.get(role) else 0 } else { outside[role] }
  }

  range_list(0, outside.size)
    .map(role => if @has(role) { inside.get(role) else 0 } else { outside.get(role) else 0 })
}

spec fn is_finished(
  judge: Judge,
  options: [Options],
  pairs: [Pair],
  clusters: [Cluster],
  outcomes: [Outcome],
  picks: [Size],
) -> Bool {
  are_clusters(clusters, options, pairs)
    and are_solved(judge, clusters, outcomes)
    and picks.size == options.size
    and are_gathered(picks, clusters, outcomes)
}

proof fn gathering_gives_picks(
  judge: Judge,
  options: [Options],
  pairs: [Pair],
  clusters: [Cluster],
  outcomes: [Outcome],
  picks: [Size],
) {
  require is_finished(judge, options, pairs, clusters, outcomes, picks)
  claim every i, cluster in clusters { cluster.part(picks) == outcomes[i].solution.picks }
  claim are_picks(options, picks)

  prove every i, cluster in clusters {
    every slot, role in cluster.roles {
      role < picks.size
        and picks[role] < options[role].changes.size
        and cluster.part(picks)[slot] == outcomes[i].solution.picks[slot]
    }
  } by {
    prove is_solved(Problem { judge, slots: cluster.slots }, outcomes[i])
  }
}

proof fn outcomes_beat_rival(
  judge: Judge,
  options: [Options],
  pairs: [Pair],
  clusters: [Cluster],
  outcomes: [Outcome],
  picks: [Size],
  rival: [Size],
) {
  require is_finished(judge, options, pairs, clusters, outcomes, picks), are_picks(options, rival)
  require is_unchanged(rival) or every outcome in outcomes { outcome.is_best }
  claim score_of(judge, options, pairs, picks)
    .is_no_worse_than(score_of(judge, options, pairs, rival))

  gathering_gives_picks(judge, options, pairs, clusters, outcomes, picks)
  prove every i, cluster in clusters {
    cluster.score(judge, picks).is_no_worse_than(cluster.score(judge, rival))
  } by {
    outcome_beats_rival(judge, options, pairs, cluster, outcomes[i], picks, rival)
  }

  clusters_add_up(judge, options, pairs, clusters, picks, rival)
}

proof fn outcome_beats_rival(
  judge: Judge,
  options: [Options],
  pairs: [Pair],
  cluster: Cluster,
  outcome: Outcome,
  picks: [Size],
  rival: [Size],
) {
  spec problem = Problem { judge, slots: cluster.slots }

  require cluster.is_whole(options, pairs),
    is_solved(problem, outcome),
    cluster.part(picks) == outcome.solution.picks
  require are_picks(options, rival), is_unchanged(rival) or outcome.is_best

  claim cluster.score(judge, picks).is_no_worse_than(cluster.score(judge, rival))

  prove problem.allows(placed(cluster.part(rival)))
    and if is_unchanged(rival) { is_unchanged(cluster.part(rival)) }
  costs.cost_keeps_order(problem, placed(cluster.part(picks)), placed(cluster.part(rival)))
}
