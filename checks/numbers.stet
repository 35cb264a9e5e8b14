// What the checks in this folder share.
import big { Nat }
import random { Rng }

pub data Wrong { what: Text }

pub fn check(what: Str, holds: Bool) {
  if not holds { fail Wrong { what } }
  Console.print("ok: {what}")
}

// A positive number with this many digits, in long runs of those that push a float's bounds
// furthest.
pub fn extreme_number(edit rng: Rng, digit_bits: Size, count: Int) -> Nat {
  half = u64(1) << (digit_bits - 1)
  var n = Nat.zero(), left = count
  while left > 0 {
    digit = [0, 1, half - 1, half, half + 1, 2 * half - 2, 2 * half - 1][rng.below(7)]
    length = min(1 + rng.below(count), left)
    n = n.shl(length * digit_bits).add(ones(digit_bits, length).mul(Nat.from_u64(digit)))
    left -= length
  }

  n.add(Nat.from_u64(1))
}

// The number whose digits are all 1.
fn ones(digit_bits: Size, count: Int) -> Nat {
  var words = List.filled(count * digit_bits / 64 + 1, u64(0))
  for i in 0..count {
    words[i * digit_bits / 64] |= u64(1) << (i * digit_bits % 64)
  }

  Nat.from_limbs(words)
}
