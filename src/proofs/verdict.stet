// The lemmas that only the proofs in verdict.stet use.
part of verdict

// A pair has just one least distance, and fails just if that's under the threshold.
proof fn least_decides(design: Design, colors: [Rgb], pair: Pair, apart: Distance) {
  require is_apart(design, colors, pair, apart)
  claim every other: Distance {
    if is_apart(design, colors, pair, other) { other == apart }
  }

  claim pair_fails(design, colors, pair) == (apart < design.threshold)
}
