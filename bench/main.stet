// Times the package on random numbers of each length, beside the `big` library's own gcd.
import big { Nat }
import fractions
import random
import ../helpers/nats { random_nat }
import ../helpers/ratios { ratio }

const lengths = [1, 2, 4, 16, 100, 1000, 10_000, 100_000]

// Goes round the inputs for a fifth of a second, and returns a column with the time of one call.
fn column(input_count: Int, call: fn(Int) -> Int) -> Text {
  start = Clock.monotonic()
  var calls = 0, total = 0
  while Clock.monotonic() - start < 200ms {
    for i in 0..input_count { total += call(i) }
    calls += input_count
  }

  micros = F64((Clock.monotonic() - start).micros()) / F64(calls)

  // Using the total keeps the calls from being optimized away.
  (
    micros.to_fixed(if micros < 100.0 { 2 } else { 0 }) + if total < 0 { "?" } else { "" }
  ).pad_start(11)
}

fn main() {
  Console.print("Microseconds for one call")
  headings = ["words", "big's gcd", "gcd", "add", "mul", "compare", "closest"]
  Console.print(headings.map(heading => heading.pad_start(11)).join(""))

  var rng = random.new(1)
  for words in lengths {
    count = max(1, 2000 / words)
    numbers = List.filled_by(2 * count + 2, _ => random_nat(edit rng, words))
    xs = List.filled_by(count + 1, i => ratio(numbers[2 * i], numbers[2 * i + 1]))
    limit = Nat.from_u64(1).shl(32 * words)

    row = [
      "{words}".pad_start(11),
      if words > 10_000 {
        "-".pad_start(11)
      } else {
        column(count, i => numbers[i].gcd(numbers[i + 1]).limbs.size)
      },
      column(count, i => fractions.gcd(numbers[i], numbers[i + 1]).limbs.size),
      column(count, i => xs[i].add(xs[i + 1]).denominator.limbs.size),
      column(count, i => xs[i].mul(xs[i + 1]).denominator.limbs.size),
      column(count, i => xs[i].compare(xs[i + 1]) + 1),
      column(
        count,
        i => (xs[i].closest_big(limit) catch _ {
          panic("the limit is positive")
        }).denominator.limbs.size,
      ),
    ]

    Console.print(row.join(""))
  }
}
