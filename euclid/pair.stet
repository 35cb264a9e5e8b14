// Two long numbers as arrays of machine words, and the passes that apply guessed steps to them.
import big { Nat }
import u128 { U128, mul_wide }
import ./guess { Steps, Window, window_bits }

// The lowest word comes first. The shorter number is padded with zeros, so that one loop can run
// over both.
pub type Pair { first: List<u64>, second: List<u64> }

// This and `into_numbers` move the words, and don't copy them.
pub fn Pair.new(take first: Nat, take second: Nat) -> Pair {
  size = max(first.limbs.size, second.limbs.size)
  var pair = Pair { first: take first.limbs, second: take second.limbs }
  pair.first.grow_to(size, 0)
  pair.second.grow_to(size, 0)
  pair
}

// Leaves both numbers at 0.
pub fn take_pair(edit first: Nat, edit second: Nat) -> Pair {
  Pair(replace(edit first, Nat.zero()), replace(edit second, Nat.zero()))
}

pub fn Pair.into_numbers(take self) -> (Nat, Nat) {
  Pair { first, second } = take self
  (without_padding(first), without_padding(second))
}

pub fn Pair.size(self) -> Int { @first.size }

fn without_padding(take words: List<u64>) -> Nat {
  while words.last() == 0 { words.pop() }
  Nat { limbs: words }
}

// Takes as many steps of Euclid's algorithm as the leading words make certain, and returns them.
// The first number has to be the larger, and stays so. If any steps are taken, the second number
// and the gap between the two are still at least 2^floor_bits.
pub simd fn Pair.take_certain_steps(edit self, floor_bits: Int) -> Steps? {
  shift = (try @first.last()).leading_zeros()
  cut = 64 * @first.size - shift - window_bits
  steps = try guess.certain_steps(leading(@first, shift), leading(@second, shift), floor_bits - cut)

  (u0, v0, u1, v1) =
    (u64(steps.u0.abs()), u64(steps.v0.abs()), u64(steps.u1.abs()), u64(steps.v1.abs()))
  if steps.v1 < 0 {
    subtract_multiples(edit @second, edit @first, v0, u0, v1, u1)
    swap(edit @first, edit @second)
  } else {
    subtract_multiples(edit @first, edit @second, u0, v0, u1, v1)
  }

  // A pass removes less than a word.
  if @first.last() == 0 {
    @first.pop()
    @second.pop()
  }

  steps
}

// Given a pair of cofactors, (u0, u1) or (v0, v1), makes them include some further steps.
pub fn Pair.extend_cofactors(edit self, steps: Steps) {
  (first_carry, second_carry) = add_multiples(edit @first, edit @second, steps)
  if (first_carry | second_carry) != 0 {
    @first.push(first_carry)
    @second.push(second_carry)
  }
}

// The first bits after the top `shift`, with zeros after the end of a short number.
inline fn leading(words: [u64], shift: Int) -> Window {
  require words.size >= 1, 0 <= shift < 64

  top = words[words.size - 1]
  next = words.get(words.size - 2) else 0
  third = words.get(words.size - 3) else 0
  U128 {
    high: (top <<% shift) | ((next >> 1) >> (63 - shift)),
    low: (next <<% shift) | ((third >> 1) >> (63 - shift)),
  }.shr(128 - window_bits).wrap_to_i128()
}

// Replaces (x, y) with (xx x - xy y, yy y - yx x), in one pass.
//
// Over n words, -y is ~y + 1 - 2^(64 n). So the loop only adds: it starts each carry at the
// multiplier of that 1, and the same amount has to be carried out at the top. Any other carry
// would mean that a result was negative or too long, which a certain step can't cause.
fn subtract_multiples(edit x: [u64], edit y: [u64], xx: u64, xy: u64, yx: u64, yy: u64) {
  require x.size == y.size

  var x_carry = xy, y_carry = yx
  for i in 0..x.size {
    new_x = two_products(x[i], xx, ~y[i], xy, x_carry)
    new_y = two_products(y[i], yy, ~x[i], yx, y_carry)
    (x[i], x_carry) = (new_x.low, new_x.high)
    (y[i], y_carry) = (new_y.low, new_y.high)
  }

  if x_carry != xy or y_carry != yx { panic("a guessed step didn't hold for the whole numbers") }
}

// Replaces (x, y) with (u0 x + v0 y, u1 x + v1 y), and returns the words that are carried out.
fn add_multiples(edit x: [u64], edit y: [u64], steps: Steps) -> (u64, u64) {
  require x.size == y.size

  var x_carry: u64 = 0, y_carry: u64 = 0
  for i in 0..x.size {
    new_x = two_products(x[i], u64(steps.u0.abs()), y[i], u64(steps.v0.abs()), x_carry)
    new_y = two_products(x[i], u64(steps.u1.abs()), y[i], u64(steps.v1.abs()), y_carry)
    (x[i], x_carry) = (new_x.low, new_x.high)
    (y[i], y_carry) = (new_y.low, new_y.high)
  }

  (x_carry, y_carry)
}

// This fits in 128 bits, since cofactors are below 2^63.
inline fn two_products(a: u64, a_cofactor: u64, b: u64, b_cofactor: u64, carry: u64) -> U128 {
  mul_wide(a, a_cofactor).wrapping_add(mul_wide(b, b_cofactor)).wrapping_add(U128 { low: carry })
}
