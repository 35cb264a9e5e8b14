// A program that uses the package. It adds up a series for e exactly, and then looks for short
// fractions that are close to the sum.
import fractions { Fraction }

fn main() {
  var e = Fraction.from_int(0), term = Fraction.from_int(1)
  for n in 1..=30 {
    e = e.add(term)
    term = term.div(Fraction.from_int(n))
  }

  Console.print("30 terms add up to {e}")

  for limit in [10, 1000, 1_000_000] {
    near = e.closest(max_denominator: limit)
    side = if near.compare(e) < 0 { "below" } else { "above" }
    Console.print("The closest with a denominator up to {limit} is {near}, just {side} it")
  }
}
