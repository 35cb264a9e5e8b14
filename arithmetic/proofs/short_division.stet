part of short_division

spec fn congruent(a: Int, b: Int, modulus: Int) -> Bool {
  opaque

  modulus > 0 and (a - b) % modulus == 0
}

proof fn weights_multiply(x: Int, y: Int, u: Int, v: Int, m: Int) {
  require m > 0, x >= 0, y >= 0, congruent(x, u, m), congruent(y, v, m)
  claim congruent(x * y % m, u * v, m)
}

// Two words that stand for the words above are moved up by `place`, and added to some fresh ones.
proof fn fold_holds(
  folded: U128,
  above: Int,
  fresh: Int,
  below: Int,
  weights: (u64, u64),
  place: Int,
  m: Int,
) {
  require congruent(folded.value(), above, m), congruent(fresh, below, m)
  require congruent(weights.0, place, m), congruent(weights.1, place * (1 << 64), m)
  claim congruent(
    fresh + folded.low * weights.0 + folded.high * weights.1,
    below + place * above,
    m,
  )
}

proof fn lanes_fold(after: [u64], next: [u64], before: [u64], place: Int, m: Int) {
  require m > 0, after.size == next.size, after.size == before.size
  require every k in 0..after.size { congruent(after[k], next[k] + place * before[k], m) }
  decreases after.size
  claim congruent(limbs_value(after), limbs_value(next) + place * limbs_value(before), m)

  if after.size > 0 { lanes_fold(after[1..], next[1..], before[1..], place, m) }
}

spec fn lane_sum(next: u64, folded: u64, half: Int, low: Int, high: Int) -> Int {
  next % (1 << 32) + next / (1 << 32) * half + folded % (1 << 32) * low + folded / (1 << 32) * high
}

proof fn lane_holds(next: u64, folded: u64, half: Int, low: Int, high: Int, m: Int) {
  require m > 0, congruent(half, 1 << 32, m), congruent(low, weight(fold_lanes), m)
  require congruent(high, weight(fold_lanes) * (1 << 32), m)
  claim congruent(lane_sum(next, folded, half, low, high), next + weight(fold_lanes) * folded, m)
}

proof fn row_holds(after: [u64], words: [u64], before: [u64], m: Int) {
  require m > 0, after.size == fold_lanes, before.size == fold_lanes, words.size >= fold_lanes
  require congruent(limbs_value(before), limbs_value(words[fold_lanes..]), m)
  require every k in 0..fold_lanes {
    congruent(after[k], words[k] + weight(fold_lanes) * before[k], m)
  }

  claim congruent(limbs_value(after), limbs_value(words), m)

  lanes_fold(after, words[..fold_lanes], before, weight(fold_lanes), m)
  value_splits(words, fold_lanes)
}

proof fn next_weight_holds(last: Int, place: Int, m: Int) {
  require m > 0, last >= 0, congruent(last, place, m)
  claim congruent(last * (1 << 64) % m, place * (1 << 64), m)
}

proof fn later_weights(w2: u64, w3: u64, w4: u64, w5: u64, m: u64) {
  require m > 1, congruent(w2, 1 << 128, m)
  require w3 == w2 * (1 << 64) % m, w4 == w3 * (1 << 64) % m, w5 == w4 * (1 << 64) % m
  claim congruent(w3, 1 << 192, m) and congruent(w4, 1 << 256, m) and congruent(w5, 1 << 320, m)

  next_weight_holds(w3, 1 << 192, m)
}

proof fn one_word_folds(folded: U128, words: [u64], w1: u64, w2: u64, m: u64) {
  require m > 0, words.size >= 1, congruent(folded.value(), limbs_value(words[1..]), m)
  require congruent(w1, 1 << 64, m), congruent(w2, 1 << 128, m), w1 + w2 < 1 << 64

  spec total = words[0] + folded.low * w1 + folded.high * w2
  claim total < 1 << 128 and congruent(total, limbs_value(words), m)

  product_grows(folded.high, w2, (1 << 64) - 1, w2)
}

proof fn four_words_fold(folded: U128, words: [u64], w: [u64; 5], m: u64) {
  require m > 0, words.size >= 4, congruent(folded.value(), limbs_value(words[4..]), m)
  require congruent(w[0], 1 << 64, m), congruent(w[1], 1 << 128, m), congruent(w[2], 1 << 192, m)
  require congruent(w[3], 1 << 256, m), congruent(w[4], 1 << 320, m)
  require w[0] + w[1] + w[2] + w[3] + w[4] < 1 << 64

  spec fresh = words[0] + words[1] * w[0] + words[2] * w[1] + words[3] * w[2]
  spec total = fresh + folded.low * w[3] + folded.high * w[4]
  claim total < 1 << 128 and congruent(total, limbs_value(words), m)

  product_grows(words[1], w[0], (1 << 64) - 1, w[0])
  product_grows(words[2], w[1], (1 << 64) - 1, w[1])
  product_grows(words[3], w[2], (1 << 64) - 1, w[2])
  product_grows(folded.low, w[3], (1 << 64) - 1, w[3])
  product_grows(folded.high, w[4], (1 << 64) - 1, w[4])

  spec two = words[0] + words[1] * (1 << 64)
  spec three = two + words[2] * (1 << 128)
  spec four = three + words[3] * (1 << 192)
  fold_holds(folded, limbs_value(words[4..]), fresh, four, (w[3], w[4]), 1 << 256, m)
}
