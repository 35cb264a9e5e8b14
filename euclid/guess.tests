import big { Nat }
import random
import ./plain { PlainEuclid, coprime_pair, nat }

fn two_words(n: Nat) -> U128 {
  words = n.low_limbs(2)
  U128 { high: words[1], low: words[0] }
}

// Whether the plain algorithm takes just these steps on two whole numbers, and is then still above
// the floor.
fn holds_for(steps: Steps, larger: Nat, smaller: Nat, floor_bits: Int) -> Bool {
  var plain = PlainEuclid(larger, smaller)
  while plain.u0 != nat(steps.u0) or plain.v1 != nat(steps.v1) or plain.v0 != nat(steps.v0) {
    if plain.smaller.is_zero() { return false }
    plain.step()
  }

  plain.u1 == nat(steps.u1)
    and steps.is_odd == (plain.count % 2 == 1)
    and plain.is_above(floor_bits)
}

// The other words pull a quotient furthest when one number's are all ones and the other's zeros.
fn holds_for_any_tail(larger: U128, smaller: U128, floor_bits: Int) -> Bool {
  steps = certain_steps(larger, smaller, floor_bits) else return true
  tails = [0, u64.max_value()]
  tails.all(
    larger_tail => tails.all(
      smaller_tail => holds_for(
        steps,
        Nat.from_limbs([larger_tail, larger.low, larger.high]),
        Nat.from_limbs([smaller_tail, smaller.low, smaller.high]),
        floor_bits + 64,
      )
    )
  )
}

test "guessed steps hold whatever the other words are" (larger: U128, smaller: U128, floor: i8) {
  expect holds_for_any_tail(larger, smaller, floor)
}

test "guessed steps hold for awkward quotients" (seed: u64) {
  var rng = random.new(seed)
  for _ in 0..10 {
    (larger, smaller) = coprime_pair(edit rng, 16 + rng.below(150))
    cut = larger.bit_length()
    floor_bits = if rng.chance(0.5) { 0 } else { rng.below(130) }
    expect holds_for_any_tail(
      two_words(larger.shl(128).shr(cut)),
      two_words(smaller.shl(128).shr(cut)),
      floor_bits,
    )
  }
}

test "a guess usually takes nearly a word's worth of steps" {
  var rng = random.new(1), bits = 0
  for _ in 0..200 {
    larger = U128 { high: rng.next() | (1 << 63), low: rng.next() }
    smaller = U128 { high: rng.next() >> 1, low: rng.next() }
    bits += (certain_steps(larger, smaller, 0)?.v1 else 0).bit_width()
  }

  // Each of the two rounds ends about two bits short of its 31, since it drops its last step.
  expect bits >= 200 * 56
}

test "nothing is guessed when the other words could change the first quotient" {
  larger = U128 { high: 1 << 63 }
  expect certain_steps(larger, larger, 0) is none
  expect certain_steps(larger, U128 { high: 1 << 62 }, 0) is none
  expect certain_steps(larger, U128 { low: 5 }, 0) is none
}
