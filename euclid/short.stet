// Common divisors with numbers of one or two words. Those fit in registers, where there are faster
// ways than dividing.
part proofs/short

import big { Nat }
import u128 { U128 }
import ../arithmetic/short_division { short_remainder }
import ../arithmetic/words { odd_part, odd_word_of }
import ./divisors { euclid_gcd }

// The common divisors of all numbers below this are in a table.
const table_size = 128

type GcdTable { gcds: List<u8> } where gcds.size == table_size * table_size
  claim every i, common in @gcds { common == euclid_gcd(i / table_size, i % table_size) }

const small: GcdTable = GcdTable.new()

fn GcdTable.new() -> GcdTable {
  GcdTable {
    gcds: List.filled_by(
      table_size * table_size,
      i => u8(binary_gcd(u64(i / table_size), u64(i % table_size))),
    ),
  }
}

// The binary algorithm takes a step for every bit or two, and its end can't be predicted. So one
// division first makes the numbers the same length, and then a table may save it all.
pub inline fn word_gcd(a: u64, b: u64) -> u64 {
  claim result == euclid_gcd(a, b)

  (larger, smaller) = (max(a, b), min(a, b))
  if smaller == 0 { return larger }

  rest = larger % smaller
  if smaller < table_size {
    small.gcds[Int(smaller * table_size + rest)]
  } else {
    binary_gcd(smaller, rest)
  }
}

// Stein's algorithm. std has it as `u64.gcd`, but claims nothing of its answer.
inline fn binary_gcd(a: u64, b: u64) -> u64 {
  claim result == euclid_gcd(a, b)

  if a == 0 or b == 0 { return max(a, b) }

  (a_twos, b_twos) = (a.trailing_zeros(), b.trailing_zeros())
  var x = a >> a_twos, y = b >> b_twos
  proof odd_word_of(a)
  proof twos_set_aside(x, a_twos, y, b_twos)
  spec odd_gcd = euclid_gcd(x, y)
  while x != y {
    invariant x % 2 == 1 and y % 2 == 1 and euclid_gcd(x, y) == odd_gcd

    // The zeros are the same for either sign, so they needn't wait for the comparison.
    twos = (x -% y).trailing_zeros() & 63
    gap = max(x, y) - min(x, y)
    proof gap_has_same_zeros(x, y)
    proof stein_step(x, y, gap >> twos, twos)
    (x, y) = (gap >> twos, min(x, y))
  }

  proof divisors.gcd_of_simple(x)
  x << min(a_twos, b_twos)
}

// Neither number may be 0.
pub fn gcd_of_short(a: Nat, b: Nat) -> Nat {
  claim result.value() == euclid_gcd(a.value(), b.value())

  require 1 <= a.limbs.size <= 2, 1 <= b.limbs.size <= 2

  if a.limbs.size == 1 and b.limbs.size == 1 {
    return Nat.from_u64(word_gcd(a.limbs[0], b.limbs[0]))
  }

  (x, y) = (as_u128(a), as_u128(b))
  twos = min(x.trailing_zeros(), y.trailing_zeros())
  (odd_x, odd_y) = (odd_part(x), odd_part(y))
  proof twos_set_aside(odd_x.value(), x.trailing_zeros(), odd_y.value(), y.trailing_zeros())
  proof divisors.gcd_is_greatest(x.value(), y.value(), 1)
  odd = gcd_of_odd(odd_x, odd_y)
  proof twos_fit(odd, twos)
  common = odd.shl(twos)
  Nat.from_limbs([common.low, common.high])
}

// Stein's binary algorithm.
inline fn gcd_of_odd(a: U128, b: U128) -> U128 {
  proved require a.low % 2 == 1, b.low % 2 == 1
  claim result.value() == euclid_gcd(a.value(), b.value())

  var x = a, y = b
  while (x.high | y.high) != 0 and x != y {
    // Both numbers stay odd.
    invariant x.low % 2 == 1 and y.low % 2 == 1

    // They keep their common divisor.
    invariant euclid_gcd(x.value(), y.value()) == euclid_gcd(a.value(), b.value())

    (gap, smaller) = gap_and_smaller(x, y)
    proof stein_step(x.value(), y.value(), odd_part(gap).value(), gap.trailing_zeros())
    (x, y) = (odd_part(gap), smaller)
  }

  proof divisors.gcd_of_simple(x.value())
  if x == y { return x }

  prove x.value() == x.low and y.value() == y.low
  U128 { low: word_gcd(x.low, y.low) }
}

// Which number is the smaller can't be predicted, so it's chosen by a mask and not by a branch.
inline fn gap_and_smaller(x: U128, y: U128) -> (U128, U128) {
  claim result.0.value() == (x.value() - y.value()).abs()
  claim result.1 == if x.value() < y.value() { x } else { y }

  mask = u64(0) -% u64(Int(x.less(y)))
  both = U128 { high: mask, low: mask }
  difference = x.wrapping_sub(y)
  (difference.bit_xor(both).wrapping_sub(both), y.wrapping_add(difference.bit_and(both)))
}

pub fn gcd_with_word(n: Nat, word: u64) -> Nat {
  claim result.value() == euclid_gcd(n.value(), word)

  require word > 1

  Nat.from_u64(word_gcd(word, short_remainder(n.limbs, word)))
}

pub fn as_u128(n: Nat) -> U128 {
  claim result.value() == n.value() and result != U128 {}

  require 1 <= n.limbs.size <= 2

  U128 { high: n.limbs.get(1) else 0, low: n.limbs[0] }
}
