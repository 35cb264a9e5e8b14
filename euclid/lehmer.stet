// Lehmer's algorithm for the greatest common divisor.
import big { Nat }
import ../arithmetic/quotient { divide }
import ./pair { Pair, may_take_pass }
import ./run { default_split_bits, take_leading_steps }
import ./short { gcd_of_short, gcd_with_word }

// Returns the greatest common divisor. If one number is 0, that's the other.
pub fn gcd(a: Nat, b: Nat, split_bits: Int = default_split_bits) -> Nat {
  if a.compare(b) >= 0 { gcd_in_order(a, b, split_bits) } else { gcd_in_order(b, a, split_bits) }
}

fn gcd_in_order(larger: Nat, smaller: Nat, split_bits: Int) -> Nat {
  if smaller.is_zero() { return larger }
  if smaller.limbs == [1] { return smaller }
  if larger.limbs.size <= 2 { return gcd_of_short(larger, smaller) }
  if smaller.limbs.size == 1 { return gcd_with_word(larger, smaller.limbs[0]) }

  // Dividing first avoids copying a long number that one step would make short.
  if larger.limbs.size > smaller.limbs.size + 1 {
    reduce(copy smaller, divide(larger, smaller).remainder, split_bits)
  } else {
    reduce(copy larger, copy smaller, split_bits)
  }
}

fn reduce(take larger: Nat, take smaller: Nat, split_bits: Int) -> Nat {
  while larger.limbs.size > 2 and not smaller.is_zero() {
    // With no cofactors to keep, passes stay ahead for longer than they do in a Run.
    leading_bits = larger.bit_length() / 3
    if leading_bits < 2 * split_bits {
      take_passes(edit larger, edit smaller)
      if larger.limbs.size <= 2 { break }
    } else if take_leading_steps(edit larger, edit smaller, leading_bits, split_bits) is not none {
      continue
    }

    // The next quotient is too large, or too near a whole number, for the leading words to decide.
    larger = divide(larger, smaller).remainder
    swap(edit larger, edit smaller)
  }

  if smaller.is_zero() { larger } else { gcd_of_short(larger, smaller) }
}

// Applies guessed steps until two words are left, or none is certain.
simd fn take_passes(edit larger: Nat, edit smaller: Nat) {
  if not may_take_pass(larger, smaller) { return }

  var pair = Pair(larger, smaller), has_moved = false
  pair.take_certain_steps(0, 128, _ => { has_moved = true })
  if has_moved { (larger, smaller) = pair.numbers() }
}
