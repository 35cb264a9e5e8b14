// Lehmer's algorithm for the greatest common divisor.
import big { Nat }
import ./pair { Pair }
import ./run { default_split_bits, divide, take_leading_steps }

// Returns the greatest common divisor. If one number is 0, that's the other.
pub fn gcd(a: Nat, b: Nat, split_bits: Int = default_split_bits) -> Nat {
  (larger, smaller) = if a.compare(b) >= 0 { (a, b) } else { (b, a) }
  if smaller.limbs.size <= 1 { return gcd_with_word(larger, smaller) }

  // Dividing first avoids copying a long number that one step would make short.
  if larger.limbs.size > smaller.limbs.size + 1 {
    reduce(smaller, divide(larger, smaller).remainder, split_bits)
  } else {
    reduce(larger, smaller, split_bits)
  }
}

fn reduce(take larger: Nat, take smaller: Nat, split_bits: Int) -> Nat {
  while smaller.limbs.size > 1 {
    // With no cofactors to keep, passes stay ahead for longer than they do in a Run.
    leading_bits = larger.bit_length() / 3
    if leading_bits < 2 * split_bits {
      var words = Pair(larger, smaller)
      while words.take_certain_steps(0) is not none and words.size() > 1 {}
      (larger, smaller) = words.into_numbers()
    } else if take_leading_steps(edit larger, edit smaller, leading_bits, split_bits) is not none {
      continue
    }

    // The next quotient is too large, or too near a whole number, for the leading words to decide.
    if smaller.limbs.size > 1 {
      larger = divide(larger, smaller).remainder
      swap(edit larger, edit smaller)
    }
  }

  gcd_with_word(larger, smaller)
}

fn gcd_with_word(larger: Nat, smaller: Nat) -> Nat {
  require smaller.limbs.size <= 1

  word = smaller.limbs.first() else return larger
  if word == 1 { return smaller }

  var remainder: u64 = 0
  for next in reverse larger.limbs { remainder = remainder.div_wide(next, word).1 }
  Nat.from_u64(word.gcd(remainder))
}
