import random
import ./bits { band_size }
import ./samples { all_apart, hex, random_color }

// Lists the faults of the first two roles in these colors.
fn faults(design: Design, first: Str, second: Str) -> Text {
  judge = Judge(design, [hex(first), hex(second)])
  (own, other) = (Painted { role: 0, candidate: 0 }, Painted { role: 1, candidate: 1 })
  Fault.all.filter(fault => judge.has(fault, own, other)).map(fault => fault.name).join(" ")
}

fn all_essential(colors: [Str]) -> Design {
  design = all_apart(colors)
  Design { ..design, essential: Set.of(design.pairs) }
}

test "a pair that isn't essential can only clash" {
  expect faults(all_apart(["#000000", "#ffffff"]), "#808080", "#808080") == "clash"
}

test "an essential pair that passes may come closer, but is harmed if it fails" {
  design = all_essential(["#000000", "#ffffff"])
  expect faults(design, "#404040", "#c0c0c0") == ""
  expect faults(design, "#808080", "#909090") == "clash essential_clash harm"
}

test "an essential pair that fails is harmed only if it comes closer" {
  design = all_essential(["#808080", "#909090"])
  expect faults(design, "#909090", each("#808080", "#7f7f7f")) == "clash essential_clash"
  expect faults(design, "#909090", "#818181") == "clash essential_clash harm"
}

test "an essential pair of one color can't be harmed" {
  expect faults(all_essential(["#808080", "#808080"]), "#101010", "#101010")
    == "clash essential_clash"
}

test "the faults in a set are those of the plain distances" {
  var rng = random.new(each(0..6))
  candidates = List.filled_by(2 * band_size, _ => random_color(edit rng))
  design = Design { ..all_essential(["{candidates[0]}", "{candidates[1]}"]), threshold: 25 }
  before = verdict.closest(candidates[0], candidates[1], design.conditions).distance
  judge = Judge(design, candidates)
  var set = no_bits
  for edit word in set { word = u16(rng.below(1 << 16)) }
  for own in 0..8 {
    for other, seen in candidates {
      now = verdict.closest(candidates[own], seen, design.conditions).distance
      (band, is_in_set) = (band_of(u32(other)), bit_at(set, u32(other)) == 1)
      for fault in Fault.all {
        limit = if fault is :harm { min(before, design.threshold) } else { design.threshold }
        found = judge.among(fault, judge.standing(1, 0), u32(own), band, set)
        expect bit_at(found, u32(other)) == Int(is_in_set and now < limit)
      }
    }
  }
}
