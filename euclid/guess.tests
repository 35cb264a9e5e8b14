import big { Integer, Nat }
import random
import ../helpers/nats { coprime_pair, nat }
import ./plain { PlainEuclid }

fn window_of(n: Nat) -> Window { n.to_integer().to_i128() else panic("it fits") }

// Whether the plain algorithm takes just these steps on two whole numbers, and is then still above
// the floor.
fn holds_for(steps: Steps, larger: Nat, smaller: Nat, floor_bits: Int) -> Bool {
  var plain = PlainEuclid(larger, smaller)
  while plain.u0 != nat(u64(steps.u0.abs()))
      or plain.v1 != nat(u64(steps.v1.abs()))
      or plain.v0 != nat(u64(steps.v0.abs())) {
    if plain.smaller.is_zero() { return false }
    plain.step()
  }

  plain.u1 == nat(u64(steps.u1.abs()))
    and (steps.v1 < 0) == (plain.count % 2 == 1)
    and plain.is_above(floor_bits)
}

// A window followed by a word that is as far below it, or above it, as a true value can be.
fn with_tail(window: Window, is_high: Bool) -> Nat {
  sign = if is_high { 1 } else { -1 }
  Integer.from_i128(window + sign * window_doubt).shl(64).sub_int(sign).magnitude
}

// The other bits pull a quotient furthest when they raise one number and lower the other.
fn holds_for_any_tail(larger: Window, smaller: Window, floor_bits: Int) -> Bool {
  steps = certain_steps(larger, smaller, floor_bits, () => {}) else return true
  [false, true].all(
    is_first_high => [false, true].all(
      is_second_high => holds_for(
        steps,
        with_tail(larger, is_first_high),
        with_tail(smaller, is_second_high),
        floor_bits + 64,
      )
    )
  )
}

test "guessed steps hold whatever the other words are" (
  larger: Window,
  smaller: Window,
  floor: i8,
) {
  expect holds_for_any_tail(larger, smaller, floor)
}

test "guessed steps hold for awkward quotients" (seed: u64) {
  var rng = random.new(seed)
  for _ in 0..10 {
    (larger, smaller) = coprime_pair(edit rng, 16 + rng.below(150))
    cut = larger.bit_length()
    floor_bits = if rng.chance(0.5) { 0 } else { rng.below(130) }
    expect holds_for_any_tail(
      window_of(larger.shl(window_bits).shr(cut)),
      window_of(smaller.shl(window_bits).shr(cut)),
      floor_bits,
    )
  }
}

test "a guess usually takes nearly as many steps as a pass has room for" {
  var rng = random.new(1), bits = 0
  for _ in 0..200 {
    larger = Nat.from_limbs([rng.next(), rng.next() | (1 << 63)]).shr(128 - window_bits)
    smaller = Nat.from_limbs([rng.next(), rng.next() >> 1]).shr(128 - window_bits)
    bits += u64(certain_steps(window_of(larger), window_of(smaller), 0, () => {})?.v1.abs() else 0)
      .bit_width()
  }

  expect bits >= 200 * (cofactor_bits - 5)
}

test "nothing is guessed when the other words could change the first quotient" {
  larger = i128(1) << (window_bits - 1)
  expect certain_steps(larger, larger, 0, () => {}) is none
  expect certain_steps(larger, larger / 2, 0, () => {}) is none
  expect certain_steps(larger, 5, 0, () => {}) is none
}

test "a large quotient is guessed, if a pass has room for it" {
  smaller = (i128(1) << 76) + 12_345
  for quotient in [1 << 30, (1 << cofactor_bits) - 1] {
    larger = smaller * quotient + smaller / 3
    expect certain_steps(larger, smaller, 0, () => {})
      == Steps { u0: 0, v0: 1, u1: 1, v1: -quotient }
  }

  expect certain_steps((smaller << cofactor_bits) + smaller / 3, smaller, 0, () => {}) is none
}
