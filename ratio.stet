// Fractions as the claims see them, and why canceling early gives lowest terms. None of this is
// compiled.
import big { Nat }
import ./euclid/divisors { are_coprime, euclid_gcd }

pub spec data Ratio { top: Int, bottom: Int }

pub spec fn ratio_of(top: Nat, bottom: Nat) -> Ratio {
  Ratio { top: top.value(), bottom: bottom.value() }
}

pub spec fn Ratio.equals(self, other: Ratio) -> Bool { @top * other.bottom == other.top * @bottom }
pub spec fn Ratio.is_reduced(self) -> Bool { are_coprime(@top, @bottom) }

pub spec fn Ratio.plus_whole(self, whole: Int) -> Ratio {
  Ratio { top: @top + whole * @bottom, bottom: @bottom }
}

pub spec fn Ratio.is_sum_of(self, x: Ratio, y: Ratio) -> Bool {
  @equals(Ratio { top: x.top * y.bottom + y.top * x.bottom, bottom: x.bottom * y.bottom })
    and (@is_reduced() or not x.is_reduced() or not y.is_reduced())
}

pub spec fn Ratio.is_product_of(self, x: Ratio, y: Ratio) -> Bool {
  @equals(Ratio { top: x.top * y.top, bottom: x.bottom * y.bottom })
    and (@is_reduced() or not x.is_reduced() or not y.is_reduced())
}

pub spec fn with_sign(is_negative: Bool, n: Int) -> Int {
  if is_negative { -n } else { n }
}

// Whether this is what Henrici's method gives. The factor that the denominators share is canceled
// first, and then whatever the total still has in common with that factor.
pub spec fn Ratio.is_henrici_sum_of(self, x: Ratio, y: Ratio) -> Bool {
  (shared, total) = (euclid_gcd(x.bottom, y.bottom), henrici_total(x, y))
  more = euclid_gcd(total.abs(), shared)
  @top * more == total and @bottom * more == x.bottom / shared * y.bottom
}

// The numerator of x + y, over the least common multiple of their denominators.
pub spec fn henrici_total(x: Ratio, y: Ratio) -> Int {
  shared = euclid_gcd(x.bottom, y.bottom)
  x.top * (y.bottom / shared) + y.top * (x.bottom / shared)
}

pub proof fn henrici_is_right(found: Ratio, x: Ratio, y: Ratio) {
  require x.bottom > 0, y.bottom > 0, found.is_henrici_sum_of(x, y)
  claim found.is_sum_of(x, y)

  spec (shared, total) = (euclid_gcd(x.bottom, y.bottom), henrici_total(x, y))
  spec more = euclid_gcd(total.abs(), shared)
  spec (b, d, kept) = (x.bottom / shared, y.bottom / shared, shared / more)
  divisors.quotients_are_rests(x.bottom, y.bottom)
  divisors.quotients_are_rests(total.abs(), shared)
  prove found.top.abs() == total.abs() / more
  sum_is_reduced(found, x, y, b, d, kept, more)
}

// Why that method works. The denominators are b and d times what they share, and that's `kept`
// times the factor that's canceled from the total.
pub proof fn sum_is_reduced(
  found: Ratio,
  x: Ratio,
  y: Ratio,
  b: Int,
  d: Int,
  kept: Int,
  canceled: Int,
) {
  require x.bottom == b * kept * canceled, y.bottom == d * kept * canceled, are_coprime(b, d)
  require found.top * canceled == x.top * d + y.top * b, found.bottom == b * d * kept
  require are_coprime(found.top, kept)
  claim found.is_sum_of(x, y)

  if x.is_reduced() and y.is_reduced() {
    divisors.coprime_parts(x.top, 1, b, kept * canceled)
    divisors.coprime_parts(y.top, 1, d, kept * canceled)
    total_is_coprime(found.top, canceled, x.top, b, y.top, d)
    total_is_coprime(found.top, canceled, y.top, d, x.top, b)

    // The numerator has nothing in common with any of the denominator's three factors.
    divisors.coprime_to_product(found.top, b, d)
    divisors.coprime_to_product(found.top, b * d, kept)
  }
}

proof fn total_is_coprime(top: Int, canceled: Int, a: Int, b: Int, c: Int, d: Int) {
  require top * canceled == a * d + c * b, are_coprime(b, a), are_coprime(b, d)
  claim are_coprime(top, b)

  divisors.coprime_to_product(b, a, d)
  spec (s, t) = divisors.to_one(a * d, b)
  divisors.coprime_by(top, b, s * canceled, t - s * c)
}

// `down` is x's numerator over y's denominator in lowest terms, and `up` is y's over x's.
pub proof fn product_is_reduced(found: Ratio, x: Ratio, y: Ratio, down: Ratio, up: Ratio) {
  require divisors.are_rests(down.top, down.bottom, x.top.abs(), y.bottom)
  require divisors.are_rests(up.top, up.bottom, y.top.abs(), x.bottom)
  require found.top == with_sign((x.top < 0) != (y.top < 0), down.top * up.top)
  require found.bottom == down.bottom * up.bottom
  claim found.is_product_of(x, y)

  spec j = divisors.euclid_gcd(x.top.abs(), y.bottom)
  spec k = divisors.euclid_gcd(y.top.abs(), x.bottom)
  if x.is_reduced() and y.is_reduced() {
    divisors.coprime_parts(down.top, j, up.bottom, k)
    divisors.coprime_parts(up.top, k, down.bottom, j)
    divisors.coprime_to_product(down.top, down.bottom, up.bottom)
    divisors.coprime_to_product(up.top, down.bottom, up.bottom)
  }
}

// A number has just one form in lowest terms.
pub proof fn reduced_form_is_unique(x: Ratio, y: Ratio) {
  require x.bottom > 0, y.bottom > 0, x.is_reduced(), y.is_reduced(), x.equals(y)
  claim x == y

  bottom_is_least(x, y)
  bottom_is_least(y, x)
}

proof fn bottom_is_least(x: Ratio, y: Ratio) {
  require x.bottom > 0, y.bottom > 0, x.is_reduced(), x.equals(y)
  claim x.bottom <= y.bottom

  spec (s, t) = divisors.to_one(x.top, x.bottom)
  big.multiply_both_sides(y.bottom, s * x.top + t * x.bottom, 1)
  big.multiply_both_sides(s, x.top * y.bottom, y.top * x.bottom)
  prove y.bottom == x.bottom * (s * y.top + t * y.bottom)
}
