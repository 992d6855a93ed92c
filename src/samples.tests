// Colors, conditions and designs that the tests of several modules share.
import random
import ./board { Slot }
import ./clashes { Clashes }
import ./color { Distance, Rgb }
import ./design { Design, Pair, Role, Threshold }
import ./judge { Judge }
import ./name { Name }
import ./options { Options }
import ./vision { Condition, identity }

pub fn hex(text: Str) -> Rgb { Rgb.read(text) else panic("the test's color is valid") }

pub fn random_color(edit rng: random.Rng) -> Rgb {
  Rgb { red: u8(rng.below(256)), green: u8(rng.below(256)), blue: u8(rng.below(256)) }
}

pub fn typical() -> Condition { Condition { name: "typical", vision: identity } }

// Red and green look the same to this vision.
pub fn red_green() -> Condition {
  Condition { name: "red-green", vision: [[0.5, 0.5, 0.0], [0.5, 0.5, 0.0], [0.0, 0.0, 1.0]] }
}

pub fn dim() -> Condition {
  Condition {
    name: "dim",
    vision: identity,
    lighting: [[0.5, 0.0, 0.0], [0.0, 0.4, 0.0], [0.0, 0.0, 0.2]],
  }
}

// Returns a design in which every two colors must be told apart. The roles are named A, B, C and
// so on, and a color that ends in ! is locked.
pub fn all_apart(colors: [Str], threshold: Threshold = 10, max_change: Distance = 20) -> Design {
  var roles = List<Role>(), pairs = List<Pair>()
  for first, text in colors {
    letter = Char('A' + u8(first))
    roles.push(Role {
      name: Name("{letter}"),
      color: hex(text.trim_suffix("!")),
      locked: text.ends_with("!"),
    })

    for second in first + 1..colors.size { pairs.push(Pair { first, second }) }
  }

  Design { threshold, max_change, roles, pairs, conditions: [typical(), red_green(), dim()] }
}

// The options of four slots, among 700 candidates that take two bands. Many of their changes tie.
pub fn random_options(edit rng: random.Rng) -> List<Options> {
  List.filled_by(4, _ => {
    candidates = rng.sample(List.filled_by(700, i => u32(i)), rng.between(1, rng.between(1, 200)))
    changes = List.filled_by(candidates.size, i => u16(if i == 0 { 0 } else { rng.below(60) }))
    Options(candidates, changes.sorted())
  })
}

// Each gray clashes with itself and the ones next to it.
pub fn gray_judge() -> Judge {
  grays = ["#606060", "#707070", "#808080", "#909090"].map(text => hex(text))
  Judge.plain(Clashes(grays, [typical()], 8))
}

pub fn random_judge(edit rng: random.Rng) -> Judge {
  threshold = Threshold.units(rng.between(1_500, 6_000))
  Judge.plain(Clashes(List.filled_by(700, _ => random_color(edit rng)), [red_green()], threshold))
}

// Judges five roles among 700 candidates. About half of their pairs are essential.
pub fn essential_judge(edit rng: random.Rng) -> Judge {
  candidates = List.filled_by(700, _ => random_color(edit rng))
  colors = candidates[..5].map(seen => "{seen}")
  var design = all_apart(colors.map(text => text[..]), Threshold.units(rng.between(1_500, 4_000)))
  design.essential = Set.of(design.pairs.filter(_ => rng.chance(0.5)))
  Judge(design, candidates)
}

// Each slot must be told apart from all the others.
pub fn all_neighbors(choices: [Options]) -> List<Slot> {
  var slots = List<Slot>()
  for n in 0..choices.size {
    neighbors = List<Size>.filled_by(choices.size, other => other).filter(other => other != n)
    slots.push(Slot { role: n, options: choices[n], fixed: [], neighbors })
  }

  slots
}
