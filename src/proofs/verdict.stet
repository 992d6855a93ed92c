// The lemmas that only the proofs in verdict.stet use.
part of verdict

// A pair has just one least distance, and fails just if that's under the threshold.
proof fn least_decides(design: Design, colors: [Rgb], pair: Pair, apart: Distance) {
  require is_apart(design, colors, pair, apart)
  claim every other: Distance {
    if is_apart(design, colors, pair, other) { other == apart }
  }

  claim pair_fails(design, colors, pair) == (apart < design.threshold)
}

pub proof fn unharmed_is_no_closer(design: Design, colors: [Rgb], listed: Unresolved) {
  require has_true_distances(design, colors, listed), design.essential.has(listed.pair)
  require pair_fails(design, colors, listed.pair), not is_harmed(design, colors, listed.pair)
  claim listed.closest.distance >= listed.as_designed,
    pair_fails(design, design.colors(), listed.pair)

  least_decides(design, colors, listed.pair, listed.closest.distance)
  least_decides(design, design.colors(), listed.pair, listed.as_designed)
}
