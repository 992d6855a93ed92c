import random
import ./design { Pair }
import ./name { Name }
import ./plain { Answer }
import ./report
import ./samples { all_apart, hex, random_color, red_green, typical }

const plenty = 1_000_000_000

// Each paint is named for its position and its color.
fn named(colors: [Rgb]) -> Range {
  var range = Range()
  for i, paint_color in colors { range.add(Name("{i} {paint_color}"), paint_color) }
  range
}

fn range_of(colors: [Str]) -> Range { named(colors.map(text => hex(text))) }

fn proposed(design: Design, range: [Str]) -> Text {
  propose(design, range_of(range), plenty).colors.map(each_color => "{each_color}").join(" ")
}

const grays = ["#505050", "#707070", "#909090", "#b0b0b0", "#c0c0c0"]

test "the nearest paint that resolves a pair is proposed" {
  expect proposed(all_apart(["#808080!", "#888888"]), grays) == "#808080 #b0b0b0"
}

test "a replacement is named, and of two paints of one color it's the earlier" {
  plan = propose(all_apart(["#808080!", "#888888"]), range_of(grays + ["#b0b0b0"]), plenty)
  expect plan.replacements[1]?.name == "3 #b0b0b0"
}

test "a design that passes is left alone, even if its colors are in the range" {
  plan = propose(all_apart(["#505050", "#b1b1b1"]), range_of(grays), plenty)
  expect plan.replacements.all(replacement => replacement is none) and plan.unresolved.is_empty()
}

test "two locked colors that clash are left unresolved" {
  plan = propose(all_apart(["#808080!", "#888888!"]), range_of(grays), plenty)
  expect plan.colors == [hex("#808080"), hex("#888888")] and plan.unresolved.size == 1
}

test "a paint that's too far away isn't used" {
  expect proposed(all_apart(["#808080!", "#888888"], max_change: 5), grays) == "#808080 #888888"
}

test "one color makes room for another" {
  // B can only get away from A by going where C is.
  design = all_apart(["#404040!", "#484848", "#787878"])
  expect proposed(design, ["#707070", "#a0a0a0"]) == "#404040 #707070 #a0a0a0"
}

// The colors of a puzzle are crowded together, so that most choices affect others.
data Puzzle { design: Design, range: List<Rgb> }

fn puzzle(seed: u64, role_count: Size, paint_count: Size) -> Puzzle {
  var rng = random.new(seed), roles = List<Role>(), pairs = List<Pair>()
  for second in 0..role_count {
    roles.push(Role { name: Name("{second}"), color: middling(edit rng), locked: rng.chance(0.2) })
    for first in 0..second {
      if rng.chance(0.75) { pairs.push(Pair { first, second }) }
    }
  }

  design = Design {
    threshold: Distance.units(rng.between(300, 1_200)),
    max_change: Distance.units(rng.between(500, 2_500)),
    roles,
    pairs,
    conditions: [typical(), red_green()],
  }

  Puzzle { design, range: List.filled_by(paint_count, _ => middling(edit rng)) }
}

// Adds paints from anywhere, so that there are enough candidates to fill several bands of the
// table.
fn large_puzzle(seed: u64, role_count: Size, paint_count: Size, added_count: Size) -> Puzzle {
  var rng = random.new(seed), case = puzzle(seed, role_count, paint_count)
  for _ in 0..added_count { case.range.push(random_color(edit rng)) }
  case
}

// Makes about this share of a puzzle's pairs essential.
fn Puzzle.with_essential(take self, share: F64) -> Puzzle {
  var rng = random.new(@design.threshold.units + @design.pairs.size)
  @design.essential = Set.of(@design.pairs.filter(_ => rng.chance(share)))
  self
}

fn any_share() -> F64 { each(0.0, 0.3, 1.0) }

// There are few of these, so a paint is sometimes the same as another or as a role's color.
fn middling(edit rng: random.Rng) -> Rgb {
  levels = List.filled_by(3, _ => u8(80 + 25 * rng.below(5)))
  Rgb { red: levels[0], green: levels[1], blue: levels[2] }
}

// How many essential pairs are made worse, how many of them are unresolved, how many pairs are
// unresolved in all, and then the total change. Less is better.
type Tally = (Int, Int, Int, Int)

fn without_change(tally: Tally) -> (Int, Int, Int) { (tally.0, tally.1, tally.2) }

fn score(design: Design, colors: [Rgb]) -> Tally {
  var change = 0
  for i, role in design.roles {
    change += distance(role.color.look(), colors[i].look()).units
  }

  failing = verdict.unresolved(design, colors)
  essential = failing.filter(listed => design.essential.has(listed.pair))
  (essential.count(listed => listed.is_worse()), essential.size, failing.size, change)
}

// The plain version tries every combination of colors for the roles that come after `chosen`.
fn best_score(case: Puzzle, chosen: List<Rgb>) -> Tally {
  role = case.design.roles.get(chosen.size) else return score(case.design, chosen)
  var best = best_score(case, chosen + [role.color])
  for paint in case.range {
    if not role.locked and distance(role.color.look(), paint.look()) <= case.design.max_change {
      best = min(best, best_score(case, chosen + [paint]))
    }
  }

  best
}

test "a finished search does as well as trying every combination" {
  case = puzzle(u64(each(0..150)), 5, 5).with_essential(any_share())
  plan = propose(case.design, named(case.range), plenty)
  expect plan.is_best and score(case.design, plan.colors) == best_score(case, [])
}

// A color that a role could have, with its change and its look under each condition.
data Possibility { change: Int, looks: List<Look> }

fn possibilities(case: Puzzle, role: Role) -> List<Possibility> {
  change_to = case.range.map(paint => distance(role.color.look(), paint.look()))
  var colors: List<(Int, Rgb)> = [(0, role.color)]
  for i, paint in case.range {
    if not role.locked and change_to[i] <= case.design.max_change {
      colors.push((change_to[i].units, paint))
    }
  }

  colors.map(((change, seen)) => Possibility {
    change,
    looks: case.design.conditions.map(condition => condition.look(seen)),
  })
}

// Whether some way to go on from `chosen` scores less than the bar. It only skips a combination if
// its first few colors already score too much, so it shares none of the search's reasoning.
fn can_beat(
  bar: Tally,
  design: Design,
  all: [List<Possibility>],
  edit chosen: List<Size>,
  so_far: Tally,
) -> Bool {
  if so_far >= bar { return false }
  role = chosen.size
  if role == all.size { return true }
  earlier = design.pairs.filter(pair => pair.second == role)
  for position, own in all[role] {
    var tally = so_far
    tally.3 += own.change
    if tally >= bar { continue }
    for pair in earlier {
      now = apart(own, all[pair.first][chosen[pair.first]])
      if now >= design.threshold { continue }
      tally.2 += 1
      if not design.essential.has(pair) { continue }
      tally.1 += 1
      if now < apart(all[role][0], all[pair.first][0]) { tally.0 += 1 }
    }

    chosen.push(position)
    if can_beat(bar, design, all, edit chosen, tally) { return true }
    _ = chosen.pop()
  }

  false
}

fn apart(first: Possibility, second: Possibility) -> Distance {
  var least = distance(first.looks[0], second.looks[0])
  for k in 1..first.looks.size {
    least = min(least, distance(first.looks[k], second.looks[k]))
  }

  least
}

fn expect_unbeaten(case: Puzzle) {
  plan = propose(case.design, named(case.range), plenty)
  reached = score(case.design, plan.colors)
  all = case.design.roles.map(role => possibilities(case, role))
  var chosen = List<Size>()
  expect plan.is_best and not can_beat(reached, case.design, all, edit chosen, (0, 0, 0, 0))

  // The check does find a combination when there is one.
  just_above = (0, reached.1, reached.2, reached.3 + 1)
  expect can_beat(just_above, case.design, all, edit chosen, (0, 0, 0, 0))
}

test "nothing beats a finished search, among several groups of paints" (seed: u64) {
  set_time_limit(120s)
  expect_unbeaten(puzzle(seed, 5, 70))
}

test "nothing beats a finished search, with essential pairs put first" (seed: u64, is_all: Bool) {
  set_time_limit(120s)
  expect_unbeaten(puzzle(seed, 5, 70).with_essential(if is_all { 1.0 } else { 0.3 }))
}

test "nothing beats a finished search, among several bands of paints" {
  set_time_limit(120s)
  var case = large_puzzle(u64(each(0..12)), 4, 0, 2_500)
  case.design.max_change = 25
  expect Candidates(case.design, case.range).colors.size > 1_024
  expect_unbeaten(case.with_essential(any_share()))
}

fn expect_no_harm(case: Puzzle, work_limit: Size) {
  plan = propose(case.design, named(case.range), work_limit)
  reached = score(case.design, plan.colors)
  expect reached.0 == 0 and reached <= score(case.design, case.design.colors())
  if plan.is_best {
    expect reached == score(case.design, propose(case.design, named(case.range), plenty).colors)
  }

  // Undoing any one replacement makes an essential pair worse, or leaves more pairs unresolved.
  for i, role in case.design.roles {
    if plan.replacements[i] is none { continue }
    var colors = copy plan.colors
    colors[i] = role.color
    expect without_change(score(case.design, colors)) > without_change(reached)
  }
}

test "a search that's cut short does no harm, and says it's the best only if it is" {
  expect_no_harm(
    puzzle(u64(each(0..60)), 7, 12).with_essential(any_share()),
    each(0, 3_000, 30_000),
  )
}

// With 24 colors, an option can have more clashes than the counts' low digits hold.
test "a search that's cut short does no harm, on a crowded design and a large range" {
  set_time_limit(120s)
  case = large_puzzle(u64(each(0..4)), 24, 100, 1_000)
  expect_no_harm(case.with_essential(any_share()), each(0, 1_000_000))
}

// Most pairs pass, and the colors are among the paints, so that they can easily trade places.
fn nearly_solved(seed: u64) -> Puzzle {
  var rng = random.new(seed), pairs = List<Pair>()
  shades = ["#707070", "#787878", "#808080"].map(text => hex(text))
  roles = List.filled_by(18, i => Role { name: Name("{i}"), color: shades[rng.below(3)] })
  for second in 0..roles.size {
    for first in 0..second {
      passes = roles[first].color != roles[second].color
      if rng.chance(if passes { 0.3 } else { 0.1 }) { pairs.push(Pair { first, second }) }
    }
  }

  Puzzle {
    design: Design { threshold: 2, max_change: 100, roles, pairs, conditions: [typical()] },
    range: shades + [hex("#ffffff")],
  }
}

test "without any group of a cut-short search's replacements, some pair would suffer" {
  set_time_limit(120s)
  Puzzle { design, range } = nearly_solved(u64(each(0..150))).with_essential(any_share())
  plan = propose(design, named(range), each(3_000, 30_000))
  repainted =
    List<Size>.filled_by(plan.colors.size, i => i).filter(i => plan.replacements[i] is not none)
  for group in 1..1 << repainted.size {
    var colors = copy plan.colors
    for bit, i in repainted {
      if (group >> bit) & 1 == 1 { colors[i] = design.roles[i].color }
    }

    expect verdict.unresolved(design, colors).any(listed => {
      plan.unresolved.all(known => known.pair != listed.pair)
        or (design.essential.has(listed.pair) and listed.is_worse())
    })
  }
}

test "a search with no work to spend admits that it stopped" {
  design = all_apart(["#404040!", "#484848", "#787878"])
  expect not propose(design, range_of(["#707070", "#a0a0a0"]), 0).is_best
}

fn expect_plain_answer(case: Puzzle, work_limit: Size) {
  plan = propose(case.design, named(case.range), work_limit)
  paints = plan.replacements.map(replacement => replacement?.paint)
  expect Answer { paints, is_best: plan.is_best }
    == plain.propose(case.design, case.range, work_limit)
}

type RoleCount = Size where 2 <= it <= 14
type PaintCount = Size where it <= 40

test "the proposal is the plain version's, wherever the work runs out" (
  seed: u64,
  role_count: RoleCount,
  paint_count: PaintCount,
  work: u16,
) {
  expect_plain_answer(puzzle(seed, role_count, paint_count), 8 * Int(work))
}

test "the proposal is the plain version's, with some essential pairs" (
  seed: u64,
  role_count: RoleCount,
  paint_count: PaintCount,
  work: u16,
  share: u8,
) {
  case = puzzle(seed, role_count, paint_count).with_essential(F64(share) / 255.0)
  expect_plain_answer(case, 8 * Int(work))
}

test "the proposal is the plain version's, on a large range" {
  set_time_limit(120s)
  case = large_puzzle(u64(each(0..4)), 10, 300, 1_000)
  expect_plain_answer(case.with_essential(any_share()), each(100_000, 2_000_000))
}

test "the proposal is the plain version's, where some replacements are taken back" {
  expect_plain_answer(
    nearly_solved(u64(each(130..145))).with_essential(any_share()),
    each(3_000, 30_000),
  )
}

// Puts a role that's in no pair at this position.
fn Design.with_unchecked(self, at: Size, role: Role) -> Design {
  var roles = copy @roles
  roles.insert(at, role)
  Design {
    ..self,
    roles,
    pairs: @pairs.map(pair => pair.after_insert(at)),
    essential: Set.of(@essential.keys().map(pair => pair.after_insert(at))),
  }
}

fn Pair.after_insert(self, at: Size) -> Pair {
  Pair { first: @first + Int(@first >= at), second: @second + Int(@second >= at) }
}

// Returns all that the user is told of a plan, by the colors' names.
fn told(design: Design, plan: Plan) -> Text {
  report.of_plan(design, plan) + report.of_labels(design, plan.unresolved)
}

fn expect_unchecked_to_change_nothing(case: Puzzle, seed: u64, count: Size, work_limit: Size) {
  var rng = random.new(seed), wider = case.design
  for i in 0..count {
    role = Role {
      name: Name("Wall {i}"),
      color: if rng.chance(0.5) { middling(edit rng) } else { random_color(edit rng) },
      locked: rng.chance(0.2),
      essential: rng.chance(0.2),
      bare: rng.chance(0.2),
    }

    wider = wider.with_unchecked(rng.below(wider.roles.size + 1), role)
  }

  range = named(case.range)
  expect told(wider, propose(wider, range, work_limit))
    == told(case.design, propose(case.design, range, work_limit))
}

test "colors in no group change nothing, wherever they stand and the work runs out" (
  seed: u64,
  role_count: RoleCount,
  paint_count: PaintCount,
  unchecked_count: u8,
  work: u16,
  share: u8,
) {
  case = puzzle(seed, role_count, paint_count).with_essential(F64(share) / 255.0)
  expect_unchecked_to_change_nothing(case, seed, unchecked_count, 8 * Int(work))
}

// The paints that are near them move the others to different bands of the table.
test "colors in no group change nothing, on a large range" {
  set_time_limit(120s)
  seed = u64(each(0..4))
  case = large_puzzle(seed, 10, 300, 2_000)
  expect_unchecked_to_change_nothing(case.with_essential(any_share()), seed, each(1, 40), 2_000_000)
}

test "colors in no group change nothing, if all the others are locked" {
  case = Puzzle { design: all_apart(["#808080!", "#888888!"]), range: grays.map(text => hex(text)) }
  expect_unchecked_to_change_nothing(case, 1, 20, each(0, plenty))
}

test "paints that resolve every pair are found whichever pairs are essential" {
  set_time_limit(120s)
  var case = puzzle(u64(each(0..150)), 8, 40)
  (case.design.threshold, case.design.max_change) = (6, 20)
  work_limit = each(0, 3_000, 30_000)
  if not propose(case.design, named(case.range), work_limit).unresolved.is_empty() { return }
  hemmed_in = case.with_essential(each(0.3, 1.0))
  expect propose(hemmed_in.design, named(hemmed_in.range), work_limit).unresolved.is_empty()
  expect_plain_answer(hemmed_in, work_limit)
}
