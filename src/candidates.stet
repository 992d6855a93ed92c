// Finds the paints that may replace each color, and puts them in order for the table of clashes.
import masks
import parallel
import ./bits { band_size, group_size }
import ./clashes { Candidate }
import ./color { Distance, Rgb, beyond_all_looks }
import ./design { Design, Role }
import ./layout { Point }
import ./looks { Lane, Lights, Looks, no_looks }
import ./options { Options }

// The candidates are each paint that could replace a color, and the design's own colors.
pub type Candidates {
  pub readonly colors: List<Rgb>,

  // Each one's position in the range. The design's colors are numbered on from the last paint.
  ids: List<u32>,

  // What each role may become.
  pub readonly options: List<Options>,
}

pub fn Candidates.new(design: Design, range: [Rgb]) -> Candidates {
  paint_looks = looks_of(range)
  allowed =
    parallel.map(design.roles, role => nearby(role, paint_looks, range.size, design.max_change))
  points = arranged(design, paint_looks, range.size, allowed)
  var candidate_of = List<Candidate>.filled(range.size + design.roles.size, 0)
  for position, point in points { candidate_of[point.id] = u32(position) }

  options = parallel.filled_by(allowed.size, role => {
    var own = List.filled(1 + allowed[role].size, candidate_of[range.size + role])
    var changes = List.filled(own.size, u16(0))
    for i, near in allowed[role] {
      (own[i + 1], changes[i + 1]) = (candidate_of[near.paint], near.change)
    }

    Options(own, changes)
  })

  colors = points.map(point => {
    if point.id < range.size { range[point.id] } else { design.roles[point.id - range.size].color }
  })

  Candidates { colors, ids: points.map(point => point.id), options }
}

// Returns the position in the range of one of a role's options, or none for its own color.
pub fn Candidates.paint(self, role: Size, option: Size) -> Size? {
  if option == 0 { none } else { @ids[@options[role].candidate(option)] }
}

fn arranged(
  design: Design,
  paint_looks: [Batch],
  paint_count: Size,
  allowed: [List<Near>],
) -> List<Point> {
  var is_used = List.filled(paint_count, false)
  for paints in allowed {
    for near in paints { is_used[near.paint] = true }
  }

  var points = List<Point>()
  points.reserve(paint_count + design.roles.size)
  for paint in 0..paint_count {
    if not is_used[paint] { continue }
    group = paint_looks[paint / batch_size][paint % batch_size / group_size]
    points.push(Point { look: group.lane(paint % group_size).look(), id: u32(paint) })
  }

  // Colors that outnumber the paints are kept apart, or they'd scatter each role's options.
  apart = if design.roles.size > points.size { points.size.round_up(band_size) } else { 0 }
  for i, role in design.roles {
    points.push(Point { look: role.color.look(), id: u32(paint_count + i) })
  }

  split = min(apart, points.size)
  layout.arrange(edit points[..split], group_size)
  layout.arrange(edit points[split..], group_size)
  points
}

const batch_size = 64

type Batch = [Looks; batch_size / group_size]

// How the paints look to typical vision in neutral light.
fn looks_of(range: [Rgb]) -> List<Batch> {
  parallel.filled_by(range.size.ceil_div(batch_size), batch => {
    var groups = [no_looks; batch_size / group_size]
    for i, colors in range[batch * batch_size..].first_items(batch_size).chunks(group_size) {
      groups[i] = Lights(colors).looks()
    }

    groups
  })
}

// A paint, by its position in the range, and how many hundredths it is from a color.
data Near { paint: u32, change: u16 }

// Returns all that a role may be given, nearest first, and then in the range's order.
simd fn nearby(
  role: Role,
  paint_looks: [Batch],
  paint_count: Size,
  max_change: Distance,
) -> List<Near> {
  claim if role.locked { result.is_empty() }

  if role.locked { return [] }
  own = Lane.of(role.color.look())
  limit = i32((min(max_change.units, beyond_all_looks) + 1).pow(2))
  var paints = List<u32>(), squares = List<i32>(), all = [i32(0); batch_size]
  for batch, groups in paint_looks {
    var left = u64(0)
    for i in 0..groups.size {
      found = groups[i].squared_distances(own)
      for k in 0..group_size { all[i * group_size + k] = found[k] }
      left |= u64(masks.bitmask_x16(k => found[k] < limit)) << (i * group_size)
    }

    while left != 0 {
      lane = masks.first_set_bit(left)
      left = masks.clear_first_set_bit(left)
      if batch * batch_size + lane >= paint_count { break }
      paints.push(u32(batch * batch_size + lane))
      squares.push(all[lane])
    }
  }

  var found = List.filled_by(paints.size, i => Near {
    paint: paints[i],
    change: u16(Int(squares[i]).isqrt()),
  })

  found.sort_by_int(near => near.change)
  found
}
