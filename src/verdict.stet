// Decides which pairs pass. Everything that the user is told about a pair comes from here, and not
// from the vector code or the search.
import ./color { Distance, Look, Rgb, distance, squared_distance }
import ./design { Design, Pair, Threshold }
import ./vision { Condition }

// The condition under which two colors look most alike, by its position, and how far apart they
// are under it.
pub data Closest { condition: Size, distance: Distance }

pub data Unresolved { pair: Pair, closest: Closest }

// This compares squares, so it doesn't depend on how a distance is rounded.
spec fn meets(threshold: Threshold, first: Look, second: Look) -> Bool {
  squared_distance(first, second) >= threshold.units * threshold.units
}

// If several conditions tie, this names the first.
pub fn closest(first: Rgb, second: Rgb, conditions: [Condition]) -> Closest {
  require conditions.size > 0
  claim result.condition < conditions.size
  claim result.distance
    == distance(conditions[result.condition].look(first), conditions[result.condition].look(second))
  claim every condition in conditions {
    result.distance <= distance(condition.look(first), condition.look(second))
  }

  distances = conditions.map(condition => distance(condition.look(first), condition.look(second)))
  position = distances.find_min_by(apart => apart) else panic("there is a condition")
  Closest { condition: position, distance: distances[position] }
}

// Returns what defeats two colors, or none if they pass.
fn defeat(design: Design, first: Rgb, second: Rgb) -> Closest? {
  // They pass only if they meet the threshold under every condition.
  claim if result is none {
    every condition in design.conditions {
      meets(design.threshold, condition.look(first), condition.look(second))
    }
  }

  // The condition that's named really defeats them.
  claim if result is some(worst) {
    worst.condition < design.conditions.size
      and not meets(
        design.threshold,
        design.conditions[worst.condition].look(first),
        design.conditions[worst.condition].look(second),
      )
  }

  worst = closest(first, second, design.conditions)
  if worst.distance < design.threshold { worst } else { none }
}

// Returns the pairs that fail when each of the design's roles has the color at its position.
pub fn unresolved(design: Design, colors: [Rgb]) -> List<Unresolved> {
  require colors.size == design.roles.size

  // A pair is left out only if it passes.
  claim every pair in design.pairs {
    defeat(design, colors[pair.first], colors[pair.second]) is none
      or result.any(listed => listed.pair == pair)
  }

  // What's listed is one of the design's pairs, with what defeats it.
  claim every listed in result {
    design.pairs.has(listed.pair)
      and defeat(design, colors[listed.pair.first], colors[listed.pair.second]) == listed.closest
  }

  design.pairs.filter_map(pair => Unresolved {
    pair,
    closest: try defeat(design, colors[pair.first], colors[pair.second]),
  })
}
