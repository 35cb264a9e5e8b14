import random
import ./euclid/plain { PlainEuclid }
import ./fractions { Fraction, LimitBelowOne }
import ./helpers/nats { any_nat, coprime_pair, nat }
import ./helpers/ratios { ratio }

test "the well-known approximations of pi" {
  pi = Fraction.parse("3.14159265358979323846264338327950288419716939937510")
  expect "{pi.closest(1)} {pi.closest(7)} {pi.closest(100)}" == "3 22/7 311/99"
  expect "{pi.closest(112)} {pi.closest(113)}" == "333/106 355/113"
  expect "{pi.closest(16_603)} {pi.neg().closest(16_604)}" == "355/113 -52163/16604"
}

test "a tie goes to the smaller denominator, and then toward zero" {
  expect Fraction.new(5, 12).closest(3) == Fraction.new(1, 2)
  expect Fraction.new(3, 4).closest(2) == Fraction.from_int(1)
  expect Fraction.new(7, 2).closest(1) == Fraction.from_int(3)
  expect Fraction.new(-1, 2).closest(1) == Fraction.from_int(0)
}

test "a limit below 1 is refused" {
  expect Fraction.from_int(2).closest(each(0, -1, Int.min_value())) fails LimitBelowOne {}
  expect Fraction.from_int(2).closest_big(nat(0)) fails LimitBelowOne {}
}

// From 2^62, a limit is too long for the method that works in registers.
test "a Fibonacci ratio is found on each side of the longest short limit" {
  x = Fraction.parse("573147844013817084101/354224848179261915075")
  expect "{x.closest(each((1 << 62) - 1, 1 << 62))}" == "4660046610375530309/2880067194370816120"
  expect "{x.closest(Int.max_value())}" == "12200160415121876738/7540113804746346429"
}

// Tries the numerators on either side of n/d for each denominator, in the order that wins a tie.
fn closest_by_search(n: Int, d: Int, limit: Int) -> Fraction {
  var best = (n / d, 1)
  for q in 1..=limit {
    for p in [n * q / d, n * q / d + n.sign()] {
      if (n * q - p * d).abs() * best.1 < (n * best.1 - best.0 * d).abs() * q { best = (p, q) }
    }
  }

  Fraction.new(best.0, best.1)
}

test "it agrees with a search for every small fraction and limit" {
  for d in 1..=20 {
    for n in -30..=30 {
      for limit in 1..=d {
        expect Fraction.new(n, d).closest(limit) == closest_by_search(n, d, limit)
      }
    }
  }
}

test "it agrees with a search for larger fractions" (n: i32, d: u32, limit: u8) {
  x = Fraction.new(n, Int(d) + 1)
  expect x.closest(Int(limit) + 1) == closest_by_search(n, Int(d) + 1, Int(limit) + 1)
}

// The two-sided walk down the Stern-Brocot tree, which keeps n/d between `low` and `high`. It goes
// by comparing products and doubling its stride, and so shares no idea of a quotient with the code.
fn closest_by_walk(n: Nat, d: Nat, limit: Nat) -> (Nat, Nat) {
  var low = (nat(0), nat(1)), high = (nat(1), nat(0))
  while low.1.add(high.1).compare(limit) <= 0 {
    low = stride(low, high, (p, q) => q.compare(limit) <= 0 and p.mul(d).compare(n.mul(q)) <= 0)
    high = stride(high, low, (p, q) => q.compare(limit) <= 0 and p.mul(d).compare(n.mul(q)) > 0)
  }

  // n/d against the middle of the two.
  side = n.shl(1).mul(low.1).mul(high.1).compare(d.mul(low.0.mul(high.1).add(high.0.mul(low.1))))
  if side < 0 or (side == 0 and low.1.compare(high.1) <= 0) { low } else { high }
}

fn stride(from: (Nat, Nat), toward: (Nat, Nat), is_allowed: fn(Nat, Nat) -> Bool) -> (Nat, Nat) {
  var at = from, bits = 0
  while is_allowed(at.0.add(toward.0.shl(bits)), at.1.add(toward.1.shl(bits))) { bits += 1 }
  for bit in reverse 0..bits {
    next = (at.0.add(toward.0.shl(bit)), at.1.add(toward.1.shl(bit)))
    if is_allowed(next.0, next.1) { at = next }
  }

  at
}

test "it agrees with a walk down the tree for long fractions and limits" (seed: u64) {
  var rng = random.new(seed)
  (d, part) = coprime_pair(edit rng, 2 + rng.below(400))
  n = part.add(d.mul(any_nat(edit rng, rng.below(2))))
  x = ratio(n, d)

  // The limits that are likeliest to be off by one are at an answer's denominator, and just below.
  var limit = any_nat(edit rng, 8).low_bits(rng.below(d.bit_length() + 2)).add(nat(1))
  for round in 0..3 {
    found = x.closest_big(limit)
    expect (found.numerator.magnitude, found.denominator) == closest_by_walk(n, d, limit)
    expect x.neg().closest_big(limit) == found.neg()
    if found.denominator == nat(1) { break }
    limit = found.denominator.to_integer().sub_int(min(round, 1)).magnitude
  }
}

// The next fraction within the limit. Its parts p and q have p d - n q = 1, with the largest such
// q.
fn neighbor_above(fraction: (Nat, Nat), limit: Nat) -> (Nat, Nat) {
  (n, d) = fraction
  var plain = PlainEuclid(d, n)
  while not plain.smaller.is_zero() { plain.step() }

  start = if plain.count % 2 == 0 {
    (plain.u0, plain.v0)
  } else {
    (n.checked_sub(plain.u0) else panic("u0 <= n"), d.checked_sub(plain.v0) else panic("v0 <= d"))
  }

  stride(start, fraction, (_, q) => q.compare(limit) <= 0)
}

// The leading bits of these can't always tell which neighbor is closer, or which side of one
// they're on.
test "it agrees with the walk next to a fraction, and next to the middle of two" (seed: u64) {
  var rng = random.new(seed)
  limit = nat(1 + (rng.next() >> [1, 2, 2, 3, 1 + rng.below(63)][rng.below(5)]))
  (d, n) = coprime_pair(edit rng, 150)
  one = closest_by_walk(n, d, limit)
  other = neighbor_above(one, limit)
  expect other.0.mul(one.1) == one.0.mul(other.1).add(nat(1))

  middle = (one.0.mul(other.1).add(other.0.mul(one.1)), one.1.mul(other.1).shl(1))
  for (above, below) in [one, middle] {
    scale = nat(1).shl(max(0, 115 + rng.below(25) - below.bit_length()))
    for nudge in [-1, 0, 1] {
      x = Fraction.from_integers(
        above.mul(scale).to_integer().add_int(nudge).abs(),
        below.mul(scale).to_integer(),
      )
      found = x.closest_big(limit)
      expect (found.numerator.magnitude, found.denominator)
        == closest_by_walk(x.numerator.magnitude, x.denominator, limit)
    }
  }
}
