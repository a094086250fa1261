part of fingerprint

// How many bits differ in the first lanes of two folded strings.
spec fn folded_gap(a: [u64], b: [u64], vectors: Int, lanes: Int) -> Int {
  if lanes <= 0 { return 0 }
  folded_gap(a, b, vectors, lanes - 1)
    + (fold(a, lanes - 1, vectors) ^ fold(b, lanes - 1, vectors)).count_ones()
}

spec fn gap_before(a: [u64], b: [u64], end: Int) -> Int {
  packed.ones_before(a, end) + packed.ones_before(b, end) - 2 * packed.common_before(a, b, end)
}

proof fn fold_one_word(folded_a: u64, folded_b: u64, a: u64, b: u64) {
  claim ((folded_a ^ a) ^ (folded_b ^ b)).count_ones()
    <= (folded_a ^ folded_b).count_ones()
      + a.count_ones()
      + b.count_ones()
      - 2 * (a & b).count_ones()

  prove (a ^ b).count_ones() == a.count_ones() + b.count_ones() - 2 * (a & b).count_ones()
  prove (folded_a ^ a) ^ (folded_b ^ b) == (folded_a ^ folded_b) ^ (a ^ b)

  flips_add_up(folded_a ^ folded_b, a ^ b)
}

proof fn flips_add_up(a: u64, b: u64) {
  claim (a ^ b).count_ones() <= a.count_ones() + b.count_ones()
}

proof fn fold_one_vector(a: [u64], b: [u64], vectors: Int, lanes: Int) {
  require vectors >= 0, lanes >= 0
  decreases lanes
  claim folded_gap(a, b, vectors + 1, lanes) - folded_gap(a, b, vectors, lanes)
    <= gap_before(a, b, 8 * vectors + lanes) - gap_before(a, b, 8 * vectors)

  if lanes > 0 {
    (k, at) = (lanes - 1, 8 * vectors + lanes - 1)
    fold_one_vector(a, b, vectors, k)
    fold_one_word(fold(a, k, vectors), fold(b, k, vectors), word_at(a, at), word_at(b, at))
  }
}

proof fn fold_all(a: [u64], b: [u64], vectors: Int) {
  require vectors >= 0
  decreases vectors
  claim folded_gap(a, b, vectors, 8) <= gap_before(a, b, 8 * vectors)

  if vectors > 0 {
    fold_all(a, b, vectors - 1)
    fold_one_vector(a, b, vectors - 1, 8)
  }
}

proof fn fold_after_end(string: [u64], lane: Int, vectors: Int) {
  require lane >= 0, vectors >= (string.size + 7) / 8
  claim fold(string, lane, vectors) == fold(string, lane, (string.size + 7) / 8)
}

proof fn halves_add_up(a: u64, b: u64) {
  claim (a ^ b).count_ones()
    == (u32.wrap(a) ^ u32.wrap(b)).count_ones() + (u32(a >> 32) ^ u32(b >> 32)).count_ones()
}

proof fn compare_halves(of_a: [u32], of_b: [u32], a: [u64], b: [u64], vectors: Int, lanes: Int) {
  require is_of(of_a, a), is_of(of_b, b), 8 * vectors >= max(a.size, b.size), 0 <= lanes <= 8
  decreases lanes
  claim differing_bits(of_a, of_b, lanes)
      + differing_bits(of_a, of_b, 8 + lanes)
      - differing_bits(of_a, of_b, 8)
    == folded_gap(a, b, vectors, lanes)

  if lanes > 0 {
    k = lanes - 1
    compare_halves(of_a, of_b, a, b, vectors, k)
    fold_after_end(a, k, vectors)
    halves_add_up(fold(a, k, vectors), fold(b, k, vectors))
  }
}

// Two fingerprints differ in no more bits than their strings do.
pub proof fn folding_adds_no_difference(of_a: [u32], of_b: [u32], a: [u64], b: [u64]) {
  require is_of(of_a, a), is_of(of_b, b)
  claim differing_bits(of_a, of_b, 16) <= ones(a) + ones(b) - 2 * common(a, b)

  vectors = (max(a.size, b.size) + 7) / 8
  compare_halves(of_a, of_b, a, b, vectors, 8)
  fold_all(a, b, vectors)
  packed.no_ones_after_end(a, 8 * vectors)
  packed.no_ones_after_end(b, 8 * vectors)
  packed.none_common_after_end(a, b, 8 * vectors)
}
