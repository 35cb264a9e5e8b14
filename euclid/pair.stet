// Two long numbers, and the passes that apply guessed steps to them.
part proofs/pair

import big { Nat, power }
import ../arithmetic/rows { Row, are_whole, is_whole, lanes, moved_up, rounder, row, whole }
import ./cofactors
import ./digits { base, digit_bits, digits_of, max_digit, max_whole_digit, nat_of_digits }
import ./guess { Steps, Window, cofactor_bits, is_window_of, window_bits }

// Both lists are whole rows of digits, as `digits_of` lays them out. Those above `top` are 0, and
// the ones at `top` can't both be folded into the digits below.
pub type Pair { first: List<F64>, second: List<F64>, top: Size }

// The leading parts of both numbers, in which 1 stands for 2^cut.
pub data Windows { larger: Window, smaller: Window, cut: Int }

// A row of sums of products, each split at the base.
pub data Halves { low: Row, high: Row }

// Replaces (x, y) with (xx x + xy y, yx x + yy y), from the top row down. The row that starts at
// `at` has been multiplied, and waits for the carry from the row below.
pub data Pass { xx: F64, xy: F64, yx: F64, yy: F64, at: Size, x: Halves, y: Halves }

// Floats near this are a base apart, so adding it rounds a product to its high half.
const splitter = rounder * base

// A sum of two products is below the base squared, so its high half leaves a digit room for a low
// half. It also keeps a sum with the splitter among the floats that are a base apart.
claim 2 * (1 << cofactor_bits) * max_whole_digit <= 1 << (2 * digit_bits)
claim 2 << digit_bits <= max_whole_digit and digit_bits <= 51

// The two leading digits of a window are scaled to this many bits.
const leading_bits = 104

// The numbers have room to grow by `extra_bits`.
pub fn Pair.new(first: Nat, second: Nat, extra_bits: Size = 0) -> Pair {
  bits = max(first.bit_length(), second.bit_length())
  size = (lanes + (bits + extra_bits) / digit_bits + 3).round_up(lanes)
  var pair = Pair {
    first: digits_of(first, size),
    second: digits_of(second, size),
    top: lanes + bits / digit_bits,
  }

  pair.fold_top()
  pair
}

// Whether a pass may have room for the next quotient. If not, a Pair isn't worth making.
pub fn may_take_pass(larger: Nat, smaller: Nat) -> Bool {
  larger.bit_length() - smaller.bit_length() <= cofactor_bits
}

pub fn Pair.numbers(self) -> (Nat, Nat) {
  (positive(@first[lanes..=@top]), positive(@second[lanes..=@top]))
}

fn positive(digits: [F64]) -> Nat {
  nat_of_digits(digits) else panic("a guessed step didn't hold for the whole numbers")
}

// Takes steps of Euclid's algorithm for as long as the leading words make them certain, or until
// the numbers have about `stop_bits` left. It calls `taken` with the steps of each pass.
//
// The first number has to be the larger, and stays so. If any steps are taken, the second number
// and the gap between the two are still at least 2^floor_bits.
pub inline fn Pair.take_certain_steps(
  edit self,
  floor_bits: Int,
  stop_bits: Size,
  taken: fn(Steps),
) {
  var pass = Pass.finished()
  while @top >= lanes + stop_bits / digit_bits {
    windows = @windows() else break
    steps = @guess_during(edit pass, windows, floor_bits) else break
    @finish(edit pass)
    pass = @start(F64(steps.u0), F64(steps.v0), F64(steps.u1), F64(steps.v1))

    // That guess needs only the top two rows. Steps shorten the larger number by less than a digit,
    // so its window is still within them.
    @go_on(edit pass, 2)
    @fold_top()
    taken(steps)
  }

  @finish(edit pass)
}

// Returns none if the leading digits don't show the numbers' size.
inline fn Pair.windows(self) -> Windows? {
  (first, second) = (@first[@top - 3..=@top], @second[@top - 3..=@top])
  bits = bit_length_of(first[3].mul_add(base, first[2]))
  if not (digit_bits < bits <= leading_bits) { return none }

  scale = 1 << (leading_bits - bits)
  Windows {
    larger: window(first, scale),
    smaller: window(second, scale),
    cut: (@top - 1 - lanes) * digit_bits + bits - window_bits,
  }
}

// How many bits a whole number has, read from its float's exponent. A float stores that plus 1023,
// and a number from 2^e up has e + 1 bits. The sign is just above, so a negative number comes out
// longer than any float, and 0 comes out negative.
inline fn bit_length_of(n: F64) -> Int { Int(n.bits() >> 52) - 1023 + 1 }

// Most of each pass is done during the next guess. Its steps are only certain if `has_windows`.
pub inline fn Pair.guess_during(
  edit self,
  edit pass: Pass,
  windows: Windows,
  floor_bits: Int,
) -> Steps? {
  share = pass.at / (8 * lanes) + 1
  guess.certain_steps(
    windows.larger,
    windows.smaller,
    floor_bits - windows.cut,
    () => @go_on(edit pass, share),
  )
}

// Given a pair of cofactors, (u0, u1) or (v0, v1), makes them include some further steps.
pub inline fn Pair.extend_cofactors(edit self, steps: Steps) {
  var pass =
    @start(F64(steps.u0).abs(), F64(steps.v0).abs(), F64(steps.u1).abs(), F64(steps.v1).abs())
  @finish(edit pass)
  @fold_top()
}

// Rounding the two low digits down loses less than 1 each, and the digits below them far less.
inline fn window(digits: [F64], scale: Int) -> Window {
  claim if fit_window(digits, scale) { is_cut_from(result, digits, scale) }

  require digits.size == 4

  proof if fit_window(digits, scale) { four_digits(digits, scale) }
  (d3, d2, d1, d0) = (whole(digits[3]), whole(digits[2]), whole(digits[1]), whole(digits[0]))
  joined(d3 *% scale, i128(d2) * scale, i128(d1) * scale, i128(d0) * scale)
}

// Adds up four scaled digits. No sum wraps if they're within their bounds.
inline fn joined(d3: Int, d2: i128, d1: i128, d0: i128) -> Window {
  claim if fit_when_scaled(d3, d2, d1, d0) {
    result == d3 * (1 << 73) + d2 * (1 << 22) + (d1 >> 29) + (d0 >> 80)
  }

  gap = window_bits - leading_bits
  leading = (i128(d3) <<% digit_bits) +% d2
  prove if fit_when_scaled(d3, d2, d1, d0) { leading == d3 * (1 << 51) + d2 }
  prove if fit_when_scaled(d3, d2, d1, d0) { leading <<% gap == leading * (1 << 22) }
  (leading <<% gap) +% (d1 >> (digit_bits - gap)) +% (d0 >> (2 * digit_bits - gap))
}

inline fn Pair.start(edit self, xx: F64, xy: F64, yx: F64, yy: F64) -> Pass {
  @top += 1
  at = @top / lanes * lanes
  (x, y) = (row(@first, at), row(@second, at))
  Pass { xx, xy, yx, yy, at, x: products(xx, x, xy, y), y: products(yx, x, yy, y) }
}

// Stores up to `count` more rows.
inline fn Pair.go_on(edit self, edit pass: Pass, count: Size) {
  if pass.at < lanes { return }

  edit xs = @first[..pass.at + lanes]
  edit ys = @second[..pass.at + lanes]
  end = max(pass.at - count * lanes, 0)
  var at = pass.at
  while at >= end + lanes {
    (x, y) = (row(xs, at - lanes), row(ys, at - lanes))
    (next_x, next_y) = (products(pass.xx, x, pass.xy, y), products(pass.yx, x, pass.yy, y))
    store_carried(edit xs[at..at + lanes], pass.x, next_x.high)
    store_carried(edit ys[at..at + lanes], pass.y, next_y.high)
    (pass.x, pass.y, at) = (next_x, next_y, at - lanes)
  }

  pass.at = at
}

inline fn Pair.finish(edit self, edit pass: Pass) { @go_on(edit pass, pass.at / lanes) }

inline fn Pass.finished() -> Pass {
  zeros = Halves { low: [0.0; lanes], high: [0.0; lanes] }
  Pass { xx: 1.0, xy: 0.0, yx: 0.0, yy: 1.0, at: 0, x: zeros, y: zeros }
}

// Works out u a + v b exactly. With cofactors below a quarter of the base, each half is at most
// the base.
inline fn products(u: F64, a: Row, v: F64, b: Row) -> Halves {
  tested claim if are_whole([u, v], (1 << cofactor_bits) - 1)
      and are_whole(a + b, max_whole_digit) {
    are_whole(result.low + result.high, 1 << digit_bits) and every k in 0..lanes {
      whole(result.high[k]) * (1 << digit_bits) + whole(result.low[k])
        == whole(u) * whole(a[k]) + whole(v) * whole(b[k])
    }
  }

  var low = [0.0; lanes], high = [0.0; lanes]
  for k in 0..lanes {
    one = u.mul_add(a[k], splitter)
    both = v.mul_add(b[k], one)
    low[k] = u.mul_add(a[k], splitter - one) + v.mul_add(b[k], one - both)
    high[k] = both.mul_add(1.0 / base, -rounder)
  }

  Halves { low, high }
}

// Adds each high half to the low half of the next digit.
inline fn store_carried(edit digits: [F64], halves: Halves, high_below: Row) {
  require digits.size == lanes

  carried = moved_up(halves.high, high_below)
  for k in 0..lanes { digits[k] = halves.low[k] + carried[k] }
}

// Leading digits that cancel each other are merged, so that the rest show the numbers' size.
inline fn Pair.fold_top(edit self) {
  while @top > lanes {
    x = @first[@top].mul_add(base, @first[@top - 1])
    y = @second[@top].mul_add(base, @second[@top - 1])
    if x.abs() > max_digit or y.abs() > max_digit { break }

    (@first[@top], @second[@top]) = (0.0, 0.0)
    @top -= 1
    (@first[@top], @second[@top]) = (x, y)
  }
}

// The claims about windows are written in terms of these definitions, which are never compiled.

// Whether each window is within `window_doubt` of the number that the pass is going to leave, and
// each digit of those is within its bound. That's what `certain_steps_hold` needs.
pub spec fn Pair.has_windows(self, pass: Pass, windows: Windows) -> Bool {
  var pair = self, rest = pass
  pair.finish(edit rest)
  (a, b) = pair.numbers()
  (up, unit) = (1 << max(-windows.cut, 0), 1 << max(windows.cut, 0))
  are_whole(pair.first + pair.second, max_whole_digit)
    and is_window_of(windows.larger, a.value() * up, unit)
    and is_window_of(windows.smaller, b.value() * up, unit)
}

spec fn digits_value(digits: [F64]) -> Int {
  if digits.size == 0 {
    0
  } else {
    (digits[0].to_int() else 0) + (1 << digit_bits) * digits_value(digits[1..])
  }
}

// Whether four digits are within their bound, and the scale brings the top two to `leading_bits`.
spec fn fit_window(digits: [F64], scale: Int) -> Bool {
  digits.size == 4
    and are_whole(digits, max_whole_digit)
    and 1 <= scale <= 2 << digit_bits
    and (digits_value(digits[2..]) * scale).abs() <= 5 << (leading_bits - 2)
}

// Whether a window is four scaled digits without their last 80 bits, less up to 2.
spec fn is_cut_from(found: Int, digits: [F64], scale: Int) -> Bool {
  0 <= digits_value(digits) * scale - found * (1 << 80) < 2 << 80
}

// This states part of the rule on guessed steps, so it stays although no proof cites it. It gives
// `certain_steps_hold` what that needs: a window of the four leading digits is near enough to the
// whole number, however many lie below. That a pass meets these requirements is only tested.
pub proof fn window_is_near(digits: [F64], scale: Int, found: Int) {
  spec below = digits.size - 4

  require below >= 0, are_whole(digits, max_whole_digit), fit_window(digits[below..], scale)
  require is_cut_from(found, digits[below..], scale)

  spec place = power(1 << digit_bits, below)
  claim is_window_of(found, digits_value(digits) * scale, (1 << 80) * place)

  digits_split(digits, below)
  tail_is_small(found, digits_value(digits[below..]), digits_value(digits[..below]), scale, place)
}
