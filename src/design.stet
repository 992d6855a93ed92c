// Reads a design: the exhibit's colors, which must be told apart, and under what conditions.
import json { Json }
import ./color { Distance, Rgb }
import ./name { Name }
import ./vision { Condition, Matrix, identity }

part proofs/design

pub type Threshold = Distance where it > 0

// One meaning on the exhibit, such as a route, and its color today. If it's essential, so is every
// pair that it's in. If it's bare, patterns and labels are kept off it.
pub data Role {
  name: Name,
  color: Rgb,
  locked: Bool = false,
  essential: Bool = false,
  bare: Bool = false,
}

// Two roles that must be told apart, by their positions in the design.
pub data Pair { first: Size, second: Size } where first < second

pub data Design {
  threshold: Threshold,
  max_change: Distance,  // How far a replacement may be from the color that it replaces.
  roles: List<Role>,
  pairs: List<Pair>,             // No pair is listed twice.
  essential: Set<Pair> = Set(),  // Those of the pairs that are never made worse, and come first.
  conditions: List<Condition>,
} where conditions.size > 0, every pair in pairs { pair.second < roles.size }

pub fn Design.colors(self) -> List<Rgb> { @roles.map(role => role.color) }

pub fn Design.name_of(self, pair: Pair) -> Text {
  "{@roles[pair.first].name} / {@roles[pair.second].name}"
}

pub fn Design.with_no_essential_pairs(self) -> Design { Design { ..self, essential: Set() } }

// Returns the positions of the roles that are compared with no other.
pub fn Design.unchecked(self) -> List<Size> {
  // Every color is either compared with another or listed, and never both.
  claim every i in 0..@roles.size {
    result.has(i) != any pair in @pairs { pair.first == i or pair.second == i }
  }

  // Each is listed once, in the design's order.
  claim every j, position in result {
    position < @roles.size and every earlier in result[..j] { earlier < position }
  }

  var is_compared = List.filled(@roles.size, false)
  for at, pair in @pairs {
    invariant every i in 0..@roles.size {
      is_compared[i] == any done in @pairs[..at] { done.first == i or done.second == i }
    }

    is_compared[pair.first] = true
    is_compared[pair.second] = true
  }

  List<Size>.filled_by(@roles.size, i => i).filter(i => not is_compared[i])
}

data DesignFile {
  threshold: Threshold,
  max_change: Distance = 10,
  colors: List<Role>,
  tell_apart: List<Group> = [],
  essential: List<Group> = [],
  vision: List<NamedMatrix> where it.size > 0, "needs at least one kind of vision",
  lighting: List<NamedMatrix> = [],
}

type Group = List<Name> where it.size >= 2, "needs at least two colors"
data NamedMatrix { name: Name, matrix: Matrix }

DesignFile is Json

pub data Mistake { message: Text }

// Whether some group names both of a pair's roles.
spec fn is_in_a_group(groups: [Group], roles: [Role], pair: Pair) -> Bool {
  roles.get(pair.first) is some(first)
    and roles.get(pair.second) is some(second)
    and any group in groups { group.has(first.name) and group.has(second.name) }
}

spec fn has_essential_color(roles: [Role], pair: Pair) -> Bool {
  roles.get(pair.first)?.essential == true or roles.get(pair.second)?.essential == true
}

// Whether the pairs are exactly the roles that share a group of either list, with none listed
// twice.
spec fn are_pairs_of(pairs: [Pair], file: DesignFile) -> Bool {
  (every pair: Pair {
    pairs.has(pair)
      == (is_in_a_group(file.tell_apart, file.colors, pair)
        or is_in_a_group(file.essential, file.colors, pair))
  })
    and (every j in 0..pairs.size {
      every i in 0..j { pairs[i] != pairs[j] }
    })
}

// Whether these are exactly the pairs that the file makes essential, in either way.
spec fn are_essential_in(essential: Set<Pair>, file: DesignFile) -> Bool {
  every pair: Pair {
    essential.has(pair)
      == (is_in_a_group(file.essential, file.colors, pair)
        or (is_in_a_group(file.tell_apart, file.colors, pair)
          and has_essential_color(file.colors, pair)))
  }
}

// Whether there's a condition for each kind of vision under each light, and no more than that.
spec fn are_conditions_of(
  conditions: [Condition],
  eyes: [NamedMatrix],
  lamps: [NamedMatrix],
) -> Bool {
  conditions.size == eyes.size * max(lamps.size, 1)
    and every eye in eyes { has_each_light(conditions, eye, lamps) }
}

// With no lights, a kind of vision is a condition by itself.
spec fn has_each_light(conditions: [Condition], eye: NamedMatrix, lamps: [NamedMatrix]) -> Bool {
  if lamps.is_empty() {
    return has_condition(conditions, Str(eye.name), eye.matrix, identity)
  }

  every lamp in lamps {
    has_condition(conditions, Str(eye.name) + " in " + Str(lamp.name), eye.matrix, lamp.matrix)
  }
}

spec fn has_condition(conditions: [Condition], name: [u8], eye: Matrix, lamp: Matrix) -> Bool {
  any condition in conditions {
    condition.name.bytes == name
      and identical(condition.vision, eye)
      and identical(condition.lighting, lamp)
  }
}

// Unknown fields are refused, or a misspelled "locked" would leave its color free to change.
pub fn parse(source: [u8]) -> Design {
  // The design has the file's limits and colors, all of its pairs and all of its conditions.
  // - Reading the JSON is only tested.
  claim if succeeds {
    json.decode_strict<DesignFile>(source) returns file
      and result.threshold == file.threshold
      and result.max_change == file.max_change
      and result.roles == file.colors
      and are_pairs_of(result.pairs, file)
      and are_essential_in(result.essential, file)
      and are_conditions_of(result.conditions, file.vision, file.lighting)
  }

  file = json.decode_strict<DesignFile>(source) catch e { fail Mistake { message: "{e}" } }
  if file.tell_apart.is_empty() and file.essential.is_empty() {
    fail Mistake { message: `"tell_apart": needs at least one group of colors` }
  }

  positions = positions_by_name("colors", file.colors.map(role => role.name))
  _ = positions_by_name("vision", file.vision.map(kind => kind.name))
  _ = positions_by_name("lighting", file.lighting.map(kind => kind.name))
  var pairs = pairs_in("tell_apart", file.tell_apart, positions)
  var essential = pairs_in("essential", file.essential, positions)
  prove every pair: Pair {
    pairs.has(pair) == is_in_a_group(file.tell_apart, file.colors, pair)
  }

  prove every pair: Pair {
    essential.has(pair) == is_in_a_group(file.essential, file.colors, pair)
  }

  essential.add_all(with_essential_color(pairs, file.colors))
  pairs.add_all(essential)
  Design {
    threshold: file.threshold,
    max_change: file.max_change,
    roles: file.colors,
    pairs: in_order(pairs),
    essential,
    conditions: conditions_of(file.vision, file.lighting),
  }
}

fn positions_by_name(field: Str, names: [Name]) -> Map<Name, Size> {
  claim if succeeds { is_index_of(result, names) }

  var positions = Map<Name, Size>()
  for position, each_name in names {
    if positions.has(each_name) {
      fail Mistake { message: "{field} has \"{each_name}\" twice" }
    }

    positions[each_name] = position
  }

  positions
}

// Every two colors in a group are a pair.
fn pairs_in(list_name: Str, groups: [Group], positions: Map<Name, Size>) -> Set<Pair> {
  claim every pair: Pair {
    if succeeds {
      result.has(pair) == any group in groups { joins(group, positions, pair) }
    }
  }

  var pairs = Set<Pair>()
  for index, group in groups {
    invariant every pair: Pair {
      pairs.has(pair) == any done in groups[..index] { joins(done, positions, pair) }
    }

    field = "{list_name}[{index}]"
    _ = positions_by_name(field, group)
    members = group.map(member => {
      positions.get(member)
        else fail Mistake { message: "{field} has \"{member}\", which isn't in colors" }
    })

    add_pairs(edit pairs, members)
  }

  pairs
}

fn with_essential_color(pairs: Set<Pair>, roles: [Role]) -> Set<Pair> {
  claim every pair: Pair {
    result.has(pair) == (pairs.has(pair) and has_essential_color(roles, pair))
  }

  if not roles.any(role => role.essential) { return Set() }
  pairs.filter(pair => roles[pair.first].essential or roles[pair.second].essential)
}

// Lists the pairs in the order of the design's colors.
fn in_order(pairs: Set<Pair>) -> List<Pair> {
  claim every pair: Pair { result.has(pair) == pairs.has(pair) }
  claim every j in 0..result.size {
    every i in 0..j { result[i] != result[j] }
  }

  pairs.keys().sorted_by(pair => (pair.first, pair.second))
}

fn add_pairs(edit pairs: Set<Pair>, members: [Size]) {
  claim every pair: Pair {
    pairs.has(pair)
      == ((old pairs).has(pair) or (members.has(pair.first) and members.has(pair.second)))
  }

  for first in members {
    spec earlier = pairs
    for j, second in members {
      invariant every pair: Pair {
        pairs.has(pair)
          == (earlier.has(pair) or (pair.first == first and members[..j].has(pair.second)))
      }

      if first < second { pairs.add(Pair { first, second }) }
    }
  }
}

// Each kind of vision under each light is a condition.
fn conditions_of(visions: [NamedMatrix], lights: [NamedMatrix]) -> List<Condition> {
  claim are_conditions_of(result, visions, lights)

  if lights.is_empty() {
    return visions.map(eye => Condition { name: Text(eye.name), vision: eye.matrix })
  }

  visions.flat_map(eye => lights.map(lamp => Condition {
    name: "{Str(eye.name)} in {Str(lamp.name)}",
    vision: eye.matrix,
    lighting: lamp.matrix,
  }))
}
