// The fast Fourier transform, on rows of complex numbers.
//
// A polynomial is reduced modulo x^n - i, which splits again and again: x^2m - s^2 into x^m - s and
// x^m + s. The splitting stops at single rows, so no lane ever has to move to another row. The
// moduli are numbered as in a heap, with 1 at the root, and 2k and 2k + 1 below k.
import math { tau }
import ./rows { Row, lanes }

pub const min_rows = 4
pub const max_rows = 4096

// Eight consecutive coefficients.
pub data ComplexRow { re: Row, im: Row }

data Complex { re: F64, im: F64 }

// The s that splits each modulus.
const roots: List<Complex> = List.filled_by(max_rows, node => on_circle(modulus_turns(node) / 2.0))

// The angle of w in the modulus x^m - w, as an exact fraction of a turn.
fn modulus_turns(node: Size) -> F64 {
  // allow(may-not-terminate): each level halves the node, which starts below `max_rows`.
  if node <= 1 { 0.25 } else { modulus_turns(node / 2) / 2.0 + F64(node % 2) / 2.0 }
}

// Only the angle from the nearest axis is rounded, which keeps the error to about the last bit.
fn on_circle(turns: F64) -> Complex {
  quarters = (4.0 * turns).round()
  angle = tau * (turns - quarters / 4.0)
  (cos, sin) = (angle.cos(), angle.sin())
  if quarters == 0.0 {
    Complex { re: cos, im: sin }
  } else if quarters == 1.0 {
    Complex { re: -sin, im: cos }
  } else {
    Complex { re: -cos, im: -sin }
  }
}

// Replaces a polynomial with its remainders. It splits four ways at a time, and finishes each part
// before the next, while that's still in the cache.
pub simd fn transform(edit rows: [ComplexRow]) {
  require min_rows <= rows.size <= max_rows, rows.size.is_power_of_two()

  (size, half) = (rows.size, rows.size / 2)
  if size.trailing_zeros() % 2 == 1 {
    for i in 0..half {
      (rows[i], rows[half + i]) = split(rows[i], rows[half + i], roots[1])
    }
  }

  for at in 0..size by 4 {
    var bits = (size + at).trailing_zeros() & ~1
    while bits >= 2 {
      split_in_four(edit rows[at..at + (1 << bits)], (size + at) >> bits)
      bits -= 2
    }
  }
}

// Undoes `transform`, except that the result is too large by a factor of the number of rows.
pub simd fn transform_back(edit rows: [ComplexRow]) {
  require min_rows <= rows.size <= max_rows, rows.size.is_power_of_two()

  (size, half) = (rows.size, rows.size / 2)
  for end in 4..=size by 4 {
    for bits in 2..=end.trailing_zeros() by 2 {
      join_four(edit rows[end - (1 << bits)..end], ((size + end) >> bits) - 1)
    }
  }

  if size.trailing_zeros() % 2 == 1 {
    for i in 0..half {
      (rows[i], rows[half + i]) = join(rows[i], rows[half + i], roots[1])
    }
  }
}

// Multiplies one transformed polynomial by another.
pub simd fn multiply_rows(edit xs: [ComplexRow], ys: [ComplexRow]) {
  require xs.size == ys.size

  for i in 0..xs.size / 2 {
    s = roots[xs.size / 2 + i]
    xs[2 * i] = row_product(xs[2 * i], ys[2 * i], s)
    xs[2 * i + 1] = row_product(xs[2 * i + 1], ys[2 * i + 1], Complex { re: -s.re, im: -s.im })
  }
}

// The schoolbook product modulo x^8 - w, in which a coefficient that moves out at the top comes
// back in at the bottom, times w.
inline fn row_product(x: ComplexRow, y: ComplexRow, w: Complex) -> ComplexRow {
  wrapped = x.times(w)
  var sums = [[0.0; lanes]; 4]
  for j in 0..lanes {
    var moved = [[0.0; lanes]; 2]
    for k in 0..lanes {
      moved[0][k] = if k < j { wrapped.re[k + lanes - j] } else { x.re[k - j] }
      moved[1][k] = if k < j { wrapped.im[k + lanes - j] } else { x.im[k - j] }
    }

    for k in 0..lanes {
      sums[0][k] = moved[0][k].mul_add(y.re[j], sums[0][k])
      sums[1][k] = moved[1][k].mul_add(y.im[j], sums[1][k])
      sums[2][k] = moved[0][k].mul_add(y.im[j], sums[2][k])
      sums[3][k] = moved[1][k].mul_add(y.re[j], sums[3][k])
    }
  }

  var re = [0.0; lanes], im = [0.0; lanes]
  for k in 0..lanes {
    (re[k], im[k]) = (sums[0][k] - sums[1][k], sums[2][k] + sums[3][k])
  }

  ComplexRow { re, im }
}

inline fn split_in_four(edit rows: [ComplexRow], node: Size) {
  (s, low, high) = (roots[node], roots[2 * node], roots[2 * node + 1])
  quarter = rows.size / 4
  for i in 0..quarter {
    (a, c) = split(rows[i], rows[2 * quarter + i], s)
    (b, d) = split(rows[quarter + i], rows[3 * quarter + i], s)
    (rows[i], rows[quarter + i]) = split(a, b, low)
    (rows[2 * quarter + i], rows[3 * quarter + i]) = split(c, d, high)
  }
}

inline fn join_four(edit rows: [ComplexRow], node: Size) {
  (s, low, high) = (roots[node], roots[2 * node], roots[2 * node + 1])
  quarter = rows.size / 4
  for i in 0..quarter {
    (a, b) = join(rows[i], rows[quarter + i], low)
    (c, d) = join(rows[2 * quarter + i], rows[3 * quarter + i], high)
    (rows[i], rows[2 * quarter + i]) = join(a, c, s)
    (rows[quarter + i], rows[3 * quarter + i]) = join(b, d, s)
  }
}

// Returns a + s b and a - s b.
inline fn split(a: ComplexRow, b: ComplexRow, s: Complex) -> (ComplexRow, ComplexRow) {
  var out = [[0.0; lanes]; 4]
  for k in 0..lanes {
    out[0][k] = b.re[k].mul_add(s.re, b.im[k].mul_add(-s.im, a.re[k]))
    out[1][k] = b.im[k].mul_add(s.re, b.re[k].mul_add(s.im, a.im[k]))
    out[2][k] = a.re[k].mul_add(2.0, -out[0][k])
    out[3][k] = a.im[k].mul_add(2.0, -out[1][k])
  }

  (ComplexRow { re: out[0], im: out[1] }, ComplexRow { re: out[2], im: out[3] })
}

// Returns a + b and (a - b) / s.
inline fn join(a: ComplexRow, b: ComplexRow, s: Complex) -> (ComplexRow, ComplexRow) {
  var out = [[0.0; lanes]; 4]
  for k in 0..lanes {
    (out[0][k], out[1][k]) = (a.re[k] + b.re[k], a.im[k] + b.im[k])
    (out[2][k], out[3][k]) = (a.re[k] - b.re[k], a.im[k] - b.im[k])
  }

  difference = ComplexRow { re: out[2], im: out[3] }
  (ComplexRow { re: out[0], im: out[1] }, difference.times(Complex { re: s.re, im: -s.im }))
}

inline fn ComplexRow.times(self, s: Complex) -> ComplexRow {
  var re = [0.0; lanes], im = [0.0; lanes]
  for k in 0..lanes {
    re[k] = @re[k].mul_add(s.re, @im[k] * -s.im)
    im[k] = @im[k].mul_add(s.re, @re[k] * s.im)
  }

  ComplexRow { re, im }
}
