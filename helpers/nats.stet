// Whole numbers for the tests, checks and benchmarks to try. These use nothing of the package's
// own.
import big { Nat }
import random { Rng }

pub fn nat(n: u64) -> Nat { Nat.from_u64(n) }

pub fn random_nat(edit rng: Rng, words: Int) -> Nat {
  Nat.from_limbs(List.filled_by(words, _ => rng.next()))
}

// A number of up to this many words, often with the runs of zeros and ones that carries get wrong.
pub fn any_nat(edit rng: Rng, words: Int) -> Nat {
  has_runs = rng.chance(0.5)
  Nat.from_limbs(List.filled_by(words, _ => match if has_runs { rng.below(6) } else { 5 } {
    0 => u64(0)
    1 => u64.max_value()
    2 => u64(1) << rng.below(64)
    3 => u64.max_value() >> rng.below(64)
    else => rng.next()
  }))
}

// A number with this many digits, in long runs of those that push a float's bounds furthest. A new
// run starts at each digit with this chance.
pub fn extreme_nat(edit rng: Rng, digit_bits: Size, count: Int, chance: F64 = 0.03) -> Nat {
  half = u64(1) << (digit_bits - 1)
  var words = List.filled(count * digit_bits / 64 + 2, u64(0)), digit = half
  for i in reverse 0..count {
    if i == count - 1 or rng.chance(chance) {
      digit = [0, 1, half - 1, half, half + 1, 2 * half - 2, 2 * half - 1][rng.below(7)]
    }

    (at, shift) = (i * digit_bits / 64, i * digit_bits % 64)
    words[at] |= digit <<% shift
    words[at + 1] |= (digit >> 1) >> (63 - shift)
  }

  Nat.from_limbs(words)
}

// A positive one with about three runs, however long it is.
pub fn few_runs_nat(edit rng: Rng, digit_bits: Size, count: Int) -> Nat {
  extreme_nat(edit rng, digit_bits, count, chance: 2.0 / F64(count)).add(nat(1))
}

const awkward_widths = [7, 16, 21, 28, 30, 31, 32, 33, 48, 49, 50, 62, 63, 64, 65, 128]

// Two numbers with no common factor, the larger first and of at least this many bits. They're built
// from their quotients, which lean to the sizes where a guess is most likely to go wrong.
pub fn coprime_pair(edit rng: Rng, bits: Int) -> (Nat, Nat) {
  var larger = nat(1), smaller = nat(0)
  chance_of_large = [0.0, 0.02, 0.3][rng.below(3)]
  small_limit = [1, 2, 8][rng.below(3)]
  while larger.bit_length() < bits {
    quotient = if rng.chance(chance_of_large) {
      width = awkward_widths.get(rng.below(awkward_widths.size + 2)) else rng.below(bits)
      nat(1).shl(width).add(nat(u64(rng.below(3)))).checked_sub(nat(1)) else nat(1)
    } else {
      nat(u64(1 + rng.below(small_limit)))
    }

    if not quotient.is_zero() {
      (larger, smaller) = (quotient.mul(larger).add(smaller), larger)
    }
  }

  (larger, smaller)
}
