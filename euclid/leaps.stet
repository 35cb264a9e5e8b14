// A table that takes several steps of Euclid's algorithm for each division. Finding steps is a
// chain of divisions that each wait for the last, so this is most of a common divisor's time.

// How many bits of a ratio choose a leap. The table then takes half of a first-level cache.
pub const ratio_bits = 11

pub const scale = 1 << ratio_bits

// Turns (a, b) into (aa a + ab b, ba a + bb b), about five bits shorter. The last quotient may be
// one too large, which leaves b negative. It's always between -a/2 and a.
pub data Leap { aa: i8, ab: i8, ba: i8, bb: i8 }

// The build tests this of the table, so the proof of a guess can rely on it. No b is low enough for
// the first quarter.
type Leaps = List<Leap>
  where every index, leap in it {
    index < scale / 2 or leap.ab == 0 or leap.fits(index - scale)
  }

// The leap for each value of (a + b) / (a >> ratio_bits). If b is too small beside a for any
// quotient to suit all such pairs, `ab` is 0.
pub const leaps: Leaps = List.filled_by(2 * scale + 1, index => {
  if index >= scale { leap_from(index - scale) } else { leap_from(scale - 1 - index).mirrored() }
})

// Returns the longest leap that suits every ratio from low / scale to (low + 1) / scale. It does so
// strictly, which leaves room for the rounding in an index.
fn leap_from(low: Int) -> Leap {
  var best = Leap { aa: 1, ab: 0, ba: 0, bb: 1 }
  for end in [low, low + 1] {
    var a = scale, b = end, aa = 1, ab = 0, ba = 0, bb = 1
    while b > 0 {
      quotient = a / b
      (a, b) = (b, a - quotient * b)
      (aa, ab, ba, bb) = (ba, bb, aa - quotient * ba, ab - quotient * bb)
      if bb.abs() > i8.max_value() { break }

      leap = Leap { aa: i8(aa), ab: i8(ab), ba: i8(ba), bb: i8(bb) }
      if leap.suits(low) and leap.suits(low + 1) and leap.reach() > best.reach() { best = leap }
    }
  }

  best
}

// Whether this is a run of Euclid's steps that suits every ratio from low / scale to
// (low + 1) / scale. A negative b stands for the remainders a + b and -b.
pub fn Leap.fits(self, low: Int) -> Bool {
  require low.abs() <= 1 << 56

  (aa, ab, ba, bb) = (Int(@aa), Int(@ab), Int(@ba), Int(@bb))
  @suits(low)
    and @suits(low + 1)
    and if low > 0 {
      are_steps(aa, ab, ba, bb)
    } else {
      low < -1 and are_steps(aa, aa - ab, ba, ba - bb)
    }
}

fn are_steps(u0: Int, v0: Int, u1: Int, v1: Int) -> Bool {
  sign = if v1 > 0 { 1 } else { -1 }
  u0 * v1 - v0 * u1 == sign
    and 0 <= sign * u0 <= -sign * v0 <= sign * v1
    and sign * u0 <= -sign * u1 <= sign * v1
    and v0 != 0
}

// A leap may shorten the larger number by at most 8 bits, which keeps the cofactors in their halves
// of a word.
fn Leap.suits(self, b: Int) -> Bool {
  larger = Int(@aa) * scale + Int(@ab) * b
  smaller = Int(@ba) * scale + Int(@bb) * b
  -larger < 2 * smaller < 2 * larger and larger >= scale >> 8
}

fn Leap.reach(self) -> Int { Int(@ab).abs() + Int(@bb).abs() }

// The same leap, for a pair whose b has the other sign.
fn Leap.mirrored(self) -> Leap { Leap { ..self, ab: -@ab, bb: -@bb } }
