// Finds the paints that may replace each color, and puts them in order for the table of clashes.
import masks
import parallel
import ./bits { band_size, group_size }
import ./clashes { Candidate }
import ./color { Distance, Look, Rgb, beyond_all_looks, distance, squared_distance }
import ./design { Design, Role }
import ./layout { Point }
import ./looks { Lane, Lights, Looks, no_looks }
import ./options { Options, are_distinct }

part proofs/candidates

// The candidates are each paint that could replace a color, and the design's own colors.
pub type Candidates {
  pub readonly colors: List<Rgb>,

  // Each one's position in the range. The design's colors are numbered on from the last paint.
  ids: List<u32>,

  // What each role may become.
  pub readonly options: List<Options>,
}

// Whether a role may be given this paint.
pub spec fn may_take(role: Role, paint: Look, max_change: Distance) -> Bool {
  not role.locked and distance(role.color.appearance(), paint) <= max_change
}

// An option as a user would see it: the id and the color of its candidate, and its change.
pub spec data Offer { id: Int, color: Rgb?, change: Int }

pub spec fn Candidates.offers(self, own: Options) -> [Offer] {
  range_list(0, own.changes.size).map(option => {
    candidate = own.candidates().get(option) else -1
    Offer {
      id: @ids.get(candidate) else 0,
      color: @colors.get(candidate),
      change: own.changes.get(option) else 0,
    }
  })
}

// Whether the offers are just the paints that a role may take, with their true colors and changes.
pub spec fn are_all_near(offers: [Offer], role: Role, range: [Rgb], max_change: Distance) -> Bool {
  (every offer in offers {
    range.get(offer.id) is some(paint)
      and may_take(role, paint.appearance(), max_change)
      and offer.color == paint
      and offer.change == distance(role.color.appearance(), paint.appearance()).units
  })
    and every id, paint in range {
      if may_take(role, paint.appearance(), max_change) {
        any offer in offers { offer.id == id }
      }
    }
}

pub fn Candidates.new(design: Design, range: [Rgb]) -> Candidates {
  claim result.options.size == design.roles.size

  // A role's first option is its own color.
  claim every i, role in design.roles {
    result.offers(result.options[i])[0]
      == Offer { id: range.size + i, color: role.color, change: 0 }
  }

  // The others are every paint within `max_change` of it, or none if it's locked.
  claim every i, role in design.roles {
    are_all_near(result.offers(result.options[i])[1..], role, range, design.max_change)
  }

  paint_looks = looks_of(range)
  allowed =
    parallel.map(design.roles, role => nearby(role, paint_looks, range.size, design.max_change))
  ids = arranged(design, paint_looks, range.size, allowed).map(point => point.id)
  candidate_of = positions_of(ids, range.size + design.roles.size)
  options = parallel.filled_by(allowed.size, role => {
    options_of(range.size + role, allowed[role], candidate_of)
  })

  colors =
    ids.map(id => if id < range.size { range[id] } else { design.roles[id - range.size].color })
  found = Candidates { colors, ids, options }
  prove every role, paints in allowed {
    found.offers(found.options[role])[1..] == paints.map(near => Offer {
      id: near.paint,
      color: range.get(near.paint),
      change: near.change,
    })
  }

  found
}

// Returns where each id below `id_count` is in the list, if it's there.
fn positions_of(ids: [u32], id_count: Size) -> List<Candidate> {
  claim every id in ids { has_own_place(ids, result, id) }

  var positions = List<Candidate>.filled(id_count, 0)
  for position, id in ids { positions[id] = u32(position) }

  positions
}

fn options_of(own_id: Size, allowed: [Near], candidate_of: [Candidate]) -> Options {
  proved require are_in_order(allowed)
  proved require every j, near in allowed {
    candidate_of.get(near.paint) != candidate_of.get(own_id) and every i in 0..j {
      candidate_of.get(allowed[i].paint) != candidate_of.get(near.paint)
    }
  }

  claim result.changes.size == 1 + allowed.size
  claim candidate_of.get(own_id) is some(own)
    and result.candidates()[0] == own
    and result.changes[0] == 0
  claim every option in 1..result.changes.size {
    candidate_of.get(allowed[option - 1].paint) is some(candidate)
      and result.candidates()[option] == candidate
      and result.changes[option] == allowed[option - 1].change
  }

  var own = List.filled(1 + allowed.size, candidate_of[own_id])
  var changes = List.filled(own.size, u16(0))
  for i, near in allowed {
    (own[i + 1], changes[i + 1]) = (candidate_of[near.paint], near.change)
  }

  Options(own, changes)
}

// Returns the position in the range of one of a role's options, or none for its own color.
pub fn Candidates.paint(self, role: Size, option: Size) -> Size? {
  claim (result is none) == (option == 0)
  claim if result is some(paint) { @offers(@options[role]).get(option)?.id == paint }

  if option == 0 { none } else { @ids[@options[role].candidate(option)] }
}

fn arranged(
  design: Design,
  paint_looks: [Batch],
  paint_count: Size,
  allowed: [List<Near>],
) -> List<Point> {
  claim every paints in allowed {
    every near in paints { has_id(result, near.paint) }
  }

  claim every i in 0..design.roles.size { has_id(result, paint_count + i) }

  is_used = used_paints(allowed, paint_count)
  var points = List<Point>()
  points.reserve(paint_count + design.roles.size)
  for paint in 0..paint_count {
    invariant every done in 0..paint {
      if is_used[done] { has_id(points, done) }
    }

    if is_used[paint] {
      points.push(Point { look: look_at(paint_looks, paint), id: u32(paint) })
    }
  }

  // Colors that outnumber the paints are kept apart, or they'd scatter each role's options.
  apart = if design.roles.size > points.size { points.size.round_up(band_size) } else { 0 }
  for i, role in design.roles {
    invariant every done in 0..i { has_id(points, paint_count + done) }

    points.push(Point { look: role.color.look(), id: u32(paint_count + i) })
  }

  arrange_apart(edit points, min(apart, points.size))
  points
}

fn arrange_apart(edit points: [Point], split: Size) {
  claim is_permutation(points, old points)

  layout.arrange(edit points[..split], group_size)
  layout.arrange(edit points[split..], group_size)
}

fn used_paints(allowed: [List<Near>], paint_count: Size) -> List<Bool> {
  claim result.size == paint_count
  claim every paints in allowed {
    every near in paints { result.get(near.paint) == true }
  }

  var is_used = List.filled(paint_count, false)
  for paints in allowed {
    for near in paints { is_used[near.paint] = true }
  }

  is_used
}

const batch_size = 64

type Batch = [Looks; batch_size / group_size]

inline fn look_at(paint_looks: [Batch], paint: Size) -> Look {
  paint_looks[paint / batch_size][paint % batch_size / group_size].look(paint % group_size)
}

// How the paints look to typical vision in neutral light.
fn looks_of(range: [Rgb]) -> List<Batch> {
  claim result.size * batch_size >= range.size
  claim every paint, seen in range { look_at(result, paint) == seen.appearance() }

  parallel.filled_by(range.size.ceil_div(batch_size), batch => {
    batch_of(range[batch * batch_size..].first_items(batch_size))
  })
}

fn batch_of(colors: [Rgb]) -> Batch {
  require colors.size <= batch_size
  claim every i, seen in colors {
    result[i / group_size].look(i % group_size) == seen.appearance()
  }

  var groups = [no_looks; batch_size / group_size]
  for group in 0..colors.size.ceil_div(group_size) {
    groups[group] = Lights(colors[group * group_size..].first_items(group_size)).looks()
  }

  groups
}

// A paint, by its position in the range, and how many hundredths it is from a color.
data Near { paint: u32, change: u16 }

// Returns all that a role may be given, nearest first, and then in the range's order.
simd fn nearby(
  role: Role,
  paint_looks: [Batch],
  paint_count: Size,
  max_change: Distance,
) -> List<Near> {
  proved require paint_count <= paint_looks.size * batch_size
  claim every near in result {
    near.paint < paint_count
      and may_take(role, look_at(paint_looks, near.paint), max_change)
      and near.change == distance(role.color.appearance(), look_at(paint_looks, near.paint)).units
  }

  claim are_in_order(result)
  claim every paint in 0..paint_count {
    if may_take(role, look_at(paint_looks, paint), max_change) {
      any near in result { near.paint == paint }
    }
  }

  if role.locked { return [] }
  own = role.color.look()
  limit = i32((min(max_change.units, beyond_all_looks) + 1).pow(2))
  prove every paint: Look {
    (squared_distance(paint, own) < limit) == (distance(own, paint) <= max_change)
  } by {
    is_under_limit(own, paint, max_change)
  }

  (paints, squares) = closer_than(limit, Lane.of(own), paint_looks, paint_count)
  var found = List.filled_by(paints.size, i => Near {
    paint: paints[i],
    change: u16(Int(squares[i]).isqrt()),
  })

  prove every near in found {
    near.change == distance(own, look_at(paint_looks, near.paint)).units
  }

  prove every paint in paints {
    any near in found { near.paint == paint }
  }

  found.sort_by_int(near => near.change)
  found
}

inline fn closer_than(
  limit: i32,
  own: Lane,
  paint_looks: [Batch],
  paint_count: Size,
) -> (List<u32>, List<i32>) {
  proved require paint_count <= paint_looks.size * batch_size
  claim are_closer(result.0, result.1, limit, own.look(), paint_looks, paint_count)

  var paints = List<u32>(), squares = List<i32>(), all = [i32(0); batch_size]
  for batch, groups in paint_looks {
    invariant are_closer(
      paints,
      squares,
      limit,
      own.look(),
      paint_looks,
      min(batch * batch_size, paint_count),
    )

    var left = measure(groups, own, limit, edit all)
    prove every k in 0..batch_size {
      all[k] == squared_distance(look_at(paint_looks, batch * batch_size + k), own.look())
    }

    spec var from = 0
    while left != 0 {
      invariant 0 <= from <= batch_size
      invariant every k in 0..batch_size { has_bit(left, k) == (k >= from and all[k] < limit) }
      invariant are_closer(
        paints,
        squares,
        limit,
        own.look(),
        paint_looks,
        min(batch * batch_size + from, paint_count),
      )

      lane = masks.first_set_bit(left)
      left = masks.clear_first_set_bit(left)
      if batch * batch_size + lane >= paint_count { break }
      paints.push(u32(batch * batch_size + lane))
      squares.push(all[lane])
      spec from = lane + 1
    }
  }

  (paints, squares)
}

// Fills in the square of each paint's distance, and returns a bit for each that's below the limit.
inline fn measure(groups: Batch, own: Lane, limit: i32, edit all: [i32; batch_size]) -> u64 {
  claim every k in 0..batch_size {
    all[k] == squared_distance(groups[k / group_size].look(k % group_size), own.look())
  }

  claim every k in 0..batch_size { has_bit(result, k) == (all[k] < limit) }

  var below = u64(0)
  for i in 0..groups.size {
    invariant every k in 0..batch_size {
      has_bit(below, k) == (k < i * group_size and all[k] < limit)
    }

    found = groups[i].squared_distances(own)
    for k in 0..group_size { all[i * group_size + k] = found[k] }
    below |= u64(masks.bitmask_x16(k => found[k] < limit)) << (i * group_size)
  }

  below
}
