// Reads a design: the exhibit's colors, which must be told apart, and under what conditions.
import json { Json }
import ./color { Distance, Rgb }
import ./name { Name }
import ./vision { Condition, Matrix }

pub type Threshold = Distance where it > 0

// One meaning on the exhibit, such as a route, and its color today.
pub data Role { name: Name, color: Rgb, locked: Bool = false }

// Two roles that must be told apart, by their positions in the design.
pub data Pair { first: Size, second: Size } where first < second

pub data Design {
  threshold: Threshold,
  max_change: Distance,  // How far a replacement may be from the color that it replaces.
  roles: List<Role>,
  pairs: List<Pair>,  // No pair is listed twice.
  conditions: List<Condition>,
} where conditions.size > 0, every pair in pairs { pair.second < roles.size }

pub fn Design.colors(self) -> List<Rgb> { @roles.map(role => role.color) }

data DesignFile {
  threshold: Threshold,
  max_change: Distance = 10,
  colors: List<Role>,
  tell_apart: List<Group> where it.size > 0, "needs at least one group of colors",
  vision: List<NamedMatrix> where it.size > 0, "needs at least one kind of vision",
  lighting: List<NamedMatrix> = [],
}

type Group = List<Name> where it.size >= 2, "needs at least two colors"
data NamedMatrix { name: Name, matrix: Matrix }

DesignFile is Json

pub data Mistake { message: Text }

// Unknown fields are refused, or a misspelled "locked" would leave its color free to change.
pub fn parse(source: [u8]) -> Design {
  file = json.decode_strict<DesignFile>(source) catch e { fail Mistake { message: "{e}" } }
  positions = positions_by_name("colors", file.colors.map(role => role.name))
  _ = positions_by_name("vision", file.vision.map(kind => kind.name))
  _ = positions_by_name("lighting", file.lighting.map(kind => kind.name))
  Design {
    threshold: file.threshold,
    max_change: file.max_change,
    roles: file.colors,
    pairs: pairs_in(file.tell_apart, positions),
    conditions: conditions_of(file.vision, file.lighting),
  }
}

fn positions_by_name(field: Str, names: [Name]) -> Map<Text, Size> {
  var positions = Map<Text, Size>()
  for position, each_name in names {
    if positions.has(each_name) {
      fail Mistake { message: "{field} has \"{each_name}\" twice" }
    }

    positions[each_name] = position
  }

  positions
}

// Every two colors in a group are a pair. The pairs come in the order of the design's colors.
fn pairs_in(groups: [Group], positions: Map<Text, Size>) -> List<Pair> {
  var pairs = Set<Pair>()
  for index, group in groups {
    field = "tell_apart[{index}]"
    _ = positions_by_name(field, group)
    members = group.map(member => {
      positions.get(member)
        else fail Mistake { message: "{field} has \"{member}\", which isn't in colors" }
    })

    for first in members {
      for second in members {
        if first < second { pairs.add(Pair { first, second }) }
      }
    }
  }

  pairs.keys().sorted_by(pair => (pair.first, pair.second))
}

// Each kind of vision under each light is a condition.
fn conditions_of(visions: [NamedMatrix], lights: [NamedMatrix]) -> List<Condition> {
  if lights.is_empty() {
    return visions.map(eye => Condition { name: eye.name, vision: eye.matrix })
  }

  visions.flat_map(eye => lights.map(lamp => Condition {
    name: "{eye.name} in {lamp.name}",
    vision: eye.matrix,
    lighting: lamp.matrix,
  }))
}
