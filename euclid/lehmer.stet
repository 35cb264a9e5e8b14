// Lehmer's algorithm for the greatest common divisor.
import big { Nat }
import ../arithmetic/quotient { divide }
import ../arithmetic/words
import ../trusted { floats_are_exact }
import ./divisors { euclid_gcd }
import ./pair { Pair, may_take_pass }
import ./run { default_split_bits, take_leading_steps }
import ./short { gcd_of_short, gcd_with_word }

// Returns the greatest common divisor. If one number is 0, that's the other.
pub fn gcd(a: Nat, b: Nat, split_bits: Int = default_split_bits) -> Nat {
  claim if floats_are_exact() { result.value() == euclid_gcd(a.value(), b.value()) }

  if a.compare(b) >= 0 { gcd_in_order(a, b, split_bits) } else { gcd_in_order(b, a, split_bits) }
}

fn gcd_in_order(larger: Nat, smaller: Nat, split_bits: Int) -> Nat {
  proved require larger.value() >= smaller.value()
  claim if floats_are_exact() {
    result.value() == euclid_gcd(larger.value(), smaller.value())
  }

  if smaller.is_zero() { return larger }
  if smaller.limbs == [1] { return smaller }
  if larger.limbs.size <= 2 { return gcd_of_short(larger, smaller) }
  if smaller.limbs.size == 1 { return gcd_with_word(larger, smaller.limbs[0]) }

  // Dividing first avoids copying a long number that one step would make short.
  if larger.limbs.size > smaller.limbs.size + 1 {
    reduce(copy smaller, remainder(larger, smaller), split_bits)
  } else {
    reduce(copy larger, copy smaller, split_bits)
  }
}

fn reduce(take larger: Nat, take smaller: Nat, split_bits: Int) -> Nat {
  spec common = euclid_gcd((old larger).value(), (old smaller).value())
  spec is_sound = floats_are_exact() and (old larger).value() >= (old smaller).value()
  claim if is_sound { result.value() == common }

  while larger.limbs.size > 2 and not smaller.is_zero() {
    invariant if is_sound { are_in_order_with_gcd(larger, smaller, common) }

    spec (a, b) = (larger.value(), smaller.value())

    // With no cofactors to keep, passes stay ahead for longer than they do in a Run.
    leading_bits = larger.bit_length() / 3
    if leading_bits < 2 * split_bits {
      if after_passes(larger, smaller) is some(left) { (larger, smaller) = left }
      if larger.limbs.size <= 2 { break }
    } else if take_leading_steps(edit larger, edit smaller, leading_bits, split_bits)
        is some(_run) {
      proof if is_sound {
        spec steps = _run.cofactors()
        divisors.gcd_is_kept(
          a,
          b,
          larger.value(),
          smaller.value(),
          steps.u0,
          steps.v0,
          steps.u1,
          steps.v1,
        )
      }

      continue
    }

    // The next quotient is too large, or too near a whole number, for the leading words to decide.
    larger = remainder(larger, smaller)
    swap(edit larger, edit smaller)
  }

  proof divisors.gcd_of_simple(larger.value())
  if smaller.is_zero() { larger } else { gcd_of_short(larger, smaller) }
}

inline fn remainder(larger: Nat, smaller: Nat) -> Nat {
  claim if floats_are_exact() {
    are_in_order_with_gcd(smaller, result, euclid_gcd(larger.value(), smaller.value()))
  }

  divide(larger, smaller).remainder
}

// Applies guessed steps until two words are left, or none is certain. Returns none if the first
// guess already isn't.
pub simd fn after_passes(larger: Nat, smaller: Nat) -> (Nat, Nat)? {
  tested claim if result is some((a, b)) {
    are_in_order_with_gcd(a, b, euclid_gcd(larger.value(), smaller.value()))
  }

  tested claim before Pair.guess_during(pair, pass, windows, _) { pair.has_windows(pass, windows) }

  require larger.compare(smaller) >= 0

  if not may_take_pass(larger, smaller) { return none }

  var pair = Pair(larger, smaller), has_moved = false
  pair.take_certain_steps(0, 128, _ => { has_moved = true })
  if has_moved { pair.numbers() } else { none }
}

// The claims above are written in terms of this definition, which is never compiled.
pub spec fn are_in_order_with_gcd(larger: Nat, smaller: Nat, common: Int) -> Bool {
  larger.value() >= smaller.value() and euclid_gcd(larger.value(), smaller.value()) == common
}
