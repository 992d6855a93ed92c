// Takes back the replacements that achieve nothing. A search that's cut short can leave some that
// no single move undoes, such as two colors that have only made room for each other.
part of search

// Which roles must be told apart, and which of their options clash.
type Network { judge: read Judge, options: [Options], pairs: [Pair], neighbors: List<List<Size>> }
  claim @neighbors.size == @options.size, are_neighbors(@neighbors, @pairs)
  claim every pair in @pairs { pair.second < @options.size }

fn Network.new(judge: read Judge, options: [Options], pairs: [Pair]) -> Network {
  require every pair in pairs { pair.second < options.size }

  Network { judge, options, pairs, neighbors: neighbors_of(options.size, pairs) }
}

// Sends roles back to their own colors, until each change that's left is needed.
fn Network.undo_spares(self, edit picks: [Size]) {
  proved require are_picks(@options, picks)
  claim are_picks(@options, picks), @score(picks).is_no_worse_than(@score(old picks))
  claim every role in 0..picks.size { @needs(picks, role) }

  loop {
    invariant are_picks(@options, picks) and @score(picks).is_no_worse_than(@score(old picks))

    var is_done = true
    for role in 0..picks.size {
      invariant if is_done {
        every earlier in 0..role { @needs(picks, earlier) }
      }

      if @undo_if_spare(edit picks, role) { is_done = false }
    }

    if is_done { return }
  }
}

// Returns whether it undid anything.
fn Network.undo_if_spare(self, edit picks: [Size], role: Size) -> Bool {
  proved require are_picks(@options, picks), role < picks.size
  claim are_picks(@options, picks), @score(picks).is_no_worse_than(@score(old picks))
  claim result or (picks == old picks and @needs(picks, role))

  if picks[role] == 0 { return false }
  spec before = picks
  proof move_changes_faults(@judge, @options, @pairs, picks, role, 0)
  if @faults(picks, role, 0) <= @faults(picks, role, picks[role]) {
    picks[role] = 0
    proof undoing_lowers_change(self, before, picks)
    return true
  }

  group = @spare_group(picks, role) else return false
  for other, edit pick in picks {
    if group.has(other) { pick = 0 }
  }

  prove picks == with_undone(before, group)
  proof no_fault_is_added(self, before, picks)
  proof undoing_lowers_change(self, before, picks)
  true
}

// Returns the fewest roles, this one among them, that can go back together and *break* no pair,
// which is to give it a new fault. It's none if there are no such roles.
fn Network.spare_group(self, picks: [Size], role: Size) -> Set<Size>? {
  proved require are_picks(@options, picks), role < picks.size
  claim match result {
    some(group) => group.has(role) and not @breaks_a_pair(picks, with_undone(picks, group))
    none => @cannot_go_back(picks, role)
  }

  var group = Set<Size>(), waiting: List<Size> = [role]
  while waiting.pop() is some(next) {
    invariant every other in waiting { other < picks.size and @must_follow(picks, role, other) }
    invariant every other in group { @must_follow(picks, role, other) }
    invariant group.has(role) or waiting.has(role)
    invariant @awaits(picks, group, waiting)

    if group.has(next) { continue }
    followers = try @followers(picks, group, next, proof_only(role))
    spec (group_before, waiting_before) = (group, waiting + [next])
    group.add(next)
    waiting.extend(followers)
    proof still_awaits(self, picks, next, group_before, waiting_before, group, waiting)
  }

  group
}

// Returns the neighbors whose new colors are in the way if `next` goes back with a group. It's none
// if the way is blocked by a role's own color.
fn Network.followers(
  self,
  picks: [Size],
  group: Set<Size>,
  next: Size,
  role: ProofOnly<Size>,
) -> List<Size>? {
  proved require are_picks(@options, picks), next < picks.size, @must_follow(picks, role, next)
  proved require every other in group { @must_follow(picks, role, other) }
  claim match result {
    some(found) => (every other in found {
      other < picks.size and @must_follow(picks, role, other)
    })
      and every other in others_of(@pairs, next) {
        if @is_in_way(picks, group, next, other) { found.has(other) and not group.has(other) }
      }
    none => @cannot_go_back(picks, role)
  }

  var found = List<Size>()
  for done, other in @neighbors[next] {
    invariant every earlier in @neighbors[next][..done] {
      if @is_in_way(picks, group, next, earlier) { found.has(earlier) and not group.has(earlier) }
    }

    option = if group.has(other) { 0 } else { picks[other] }
    if @blocks(picks, next, other, option) {
      proof neighbor_follows(self, picks, role, next, other, option)
      if option == 0 { return none }
      found.push(other)
    }
  }

  found
}

// How many of a role's neighbors have each fault with one of its options, the gravest first.
fn Network.faults(self, picks: [Size], role: Size, option: Size) -> (Int, Int, Int) {
  (
    @count(:harm, picks, role, option),
    @count(:essential_clash, picks, role, option),
    @count(:clash, picks, role, option),
  )
}

fn Network.count(self, fault: Fault, picks: [Size], role: Size, option: Size) -> Int {
  claim result == faults_among(
    @judge,
    fault,
    @options,
    picks,
    others_of(@pairs, role),
    painted_as(@options, role, option),
  )

  own = @painted(role, option)
  @neighbors[role].count(other => @judge.has(fault, @painted(other, picks[other]), own))
}

// Whether a pair would gain a fault if one role went back, and the other had this option.
fn Network.blocks(self, picks: [Size], role: Size, other: Size, option: Size) -> Bool {
  claim result == @is_blocked(picks, role, other, option)

  Fault.all.any(fault => {
    @judge.has(fault, @painted(role, 0), @painted(other, option))
      and not @judge.has(fault, @painted(role, picks[role]), @painted(other, picks[other]))
  })
}

inline fn Network.painted(self, role: Size, option: Size) -> Painted {
  claim result == painted_as(@options, role, option)

  Painted { role, candidate: @options[role].candidate(option) }
}
