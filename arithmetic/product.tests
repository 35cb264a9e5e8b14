import random
import ../helpers/nats { any_nat, extreme_nat, nat }

test "a transform gives the big library's product" (seed: u64) {
  var rng = random.new(seed)
  a = any_nat(edit rng, rng.below(36)).shr(rng.below(64))
  b = any_nat(edit rng, rng.below(36)).shr(rng.below(64))
  expect transformed_product(a, b) == a.mul(b)
}

test "the top digit's carry has room, at every length around a transform's size" {
  for bits in 990..1030 {
    ones = nat(1).shl(bits).checked_sub(nat(1)) else panic("it's positive")
    expect transformed_product(ones, ones) == ones.mul(ones)
  }
}

test "long factors are multiplied in either order" {
  var rng = random.new(1)
  (a, b) = (any_nat(edit rng, each(39, 45, 300)), any_nat(edit rng, 130))
  expect product(a, b) == a.mul(b)
}

test "a coefficient that's off by between 1/4 and 3/4 is never rounded" {
  var rows = List.filled(min_rows, ComplexRow { re: [0.0; lanes], im: [0.0; lanes] })
  (at, k, error) = (each(0..min_rows), each(0, lanes - 1), each(-0.74, -0.26, 0.26, 0.5, 0.74))
  coefficient = (5.0 + error) * F64(min_rows)
  if each(false, true) { rows[at].re[k] = coefficient } else { rows[at].im[k] = coefficient }
  expect nat_of_coefficients(rows, 4 * min_rows) is none
}

test "a pair of the largest coefficients doesn't wrap" {
  (low, high) = (each(-1, 1) * max_coefficient, each(-1, 1) * max_coefficient)
  var row = [0.0; lanes], errors = [0.0; lanes]
  for k in 0..lanes { row[k] = F64([low, high][k % 2] * max_rows) }
  expect half_words(row, 1.0 / F64(max_rows), edit errors) == [low + high * (1 << digit_bits); 4]
  expect errors == [0.0; lanes]
}

test "a transform is exact for long runs of extreme digits" (seed: u64) {
  var rng = random.new(seed)
  a = extreme_nat(edit rng, digit_bits, rng.below(200))
  b = extreme_nat(edit rng, digit_bits, rng.below(200))
  expect transformed_product(a, b) == a.mul(b)
}
