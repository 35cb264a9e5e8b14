// Lehmer's algorithm for the greatest common divisor.
import big { Nat }
import ./pair { Pair }
import ./run { divide }

// Returns the greatest common divisor. If one number is 0, that's the other.
pub fn gcd(a: Nat, b: Nat) -> Nat {
  (larger, smaller) = if a.compare(b) >= 0 { (a, b) } else { (b, a) }
  if smaller.limbs.size <= 1 { return gcd_with_word(larger, smaller) }

  // Dividing first avoids copying a long number that one step would make short.
  if larger.limbs.size > smaller.limbs.size + 1 {
    reduce(smaller, divide(larger, smaller).remainder)
  } else {
    reduce(larger, smaller)
  }
}

fn reduce(take larger: Nat, take smaller: Nat) -> Nat {
  while smaller.limbs.size > 1 {
    var words = Pair(larger, smaller)
    while words.take_certain_steps(0) is not none and words.size() > 1 {}
    (larger, smaller) = words.into_numbers()

    // The next quotient is too large, or too near a whole number, for the leading words to decide.
    if smaller.limbs.size > 1 {
      larger = divide(larger, smaller).remainder
      swap(edit larger, edit smaller)
    }
  }

  gcd_with_word(larger, smaller)
}

fn gcd_with_word(larger: Nat, smaller: Nat) -> Nat {
  require smaller.limbs.size <= 1

  word = smaller.limbs.first() else return larger
  if word == 1 { return smaller }

  var remainder: u64 = 0
  for next in reverse larger.limbs { remainder = remainder.div_wide(next, word).1 }
  Nat.from_u64(word.gcd(remainder))
}
