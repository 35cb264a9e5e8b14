// Common divisors with numbers of one or two words. Those fit in registers, where there are faster
// ways than dividing.
import big { Nat }
import u128 { U128 }
import ../arithmetic/short_division { short_remainder }

// The common divisors of all numbers below this are in a table.
const table_size = 128

const small_gcds: List<u8> =
  List.filled_by(table_size * table_size, i => u8((i / table_size).gcd(i % table_size)))

// The binary algorithm takes a step for every bit or two, and its end can't be predicted. So one
// division first makes the numbers the same length, and then a table may save it all.
pub inline fn word_gcd(a: u64, b: u64) -> u64 {
  tested claim result == a.gcd(b)

  (larger, smaller) = (max(a, b), min(a, b))
  if smaller == 0 { return larger }

  rest = larger % smaller
  if smaller < table_size {
    small_gcds[Int(smaller * table_size + rest)]
  } else {
    smaller.gcd(rest)
  }
}

// Neither number may be 0.
pub fn gcd_of_short(a: Nat, b: Nat) -> Nat {
  require 1 <= a.limbs.size <= 2, 1 <= b.limbs.size <= 2

  if a.limbs.size == 1 and b.limbs.size == 1 {
    return Nat.from_u64(word_gcd(a.limbs[0], b.limbs[0]))
  }

  var x = as_u128(a), y = as_u128(b)
  twos = x.bit_or(y).trailing_zeros()
  (x, y) = (odd_part(x), odd_part(y))

  // Stein's binary algorithm. Which number is the smaller can't be predicted, so it's chosen by a
  // mask and not by a branch.
  while (x.high | y.high) != 0 and x != y {
    mask = u64(0) -% u64(Int(x.less(y)))
    both = U128 { high: mask, low: mask }
    difference = x.wrapping_sub(y)
    y = y.wrapping_add(difference.bit_and(both))
    x = odd_part(difference.bit_xor(both).wrapping_sub(both))
  }

  common = (if x == y { x } else { U128 { low: x.low.gcd(y.low) } }).shl(twos)
  Nat.from_limbs([common.low, common.high])
}

pub fn gcd_with_word(n: Nat, word: u64) -> Nat {
  require word > 1

  Nat.from_u64(word.gcd(short_remainder(n.limbs, word)))
}

pub fn as_u128(n: Nat) -> U128 { U128 { high: n.limbs.get(1) else 0, low: n.limbs[0] } }

inline fn odd_part(n: U128) -> U128 {
  if n.low == 0 { return n.shr(n.trailing_zeros()) }

  shift = n.low.trailing_zeros()
  U128 { high: n.high >> shift, low: (n.low >> shift) | ((n.high <<% 1) <<% (63 - shift)) }
}
