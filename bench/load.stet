// Times a caller's mix of exact work. Pass the names of some parts to run only those.
//
// Each part prints a checksum of its answers, so that two builds can be compared. The times go to
// standard error, and leave out making the inputs.
import big { Nat }
import fractions { Fraction }
import random { Rng }
import ../helpers/nats { random_nat }
import ../helpers/ratios { harmonic_sum, ratio }

const parts = ["solve", "harmonic", "prices", "sort", "decimals", "long"]

fn mixed_in(checksum: u64, x: Fraction) -> u64 {
  var total = checksum *% 31 +% u64(Int(x.numerator.negative))
  for word in x.numerator.magnitude.limbs { total = total *% 1_000_003 +% word }
  for word in x.denominator.limbs { total = total *% 1_000_033 +% word }
  total
}

fn report(name: Str, start: MonotonicTime, checksum: u64) {
  Log.line("{name}: {(Clock.monotonic() - start).ms()} ms")
  Console.print("{name}: {checksum.hex(16)}")
}

// Solves 80 dense linear equations by elimination.
fn solve(edit rng: Rng) {
  size = 80
  var rows = List.filled_by(size, _ => List.filled_by(size + 1, _ => {
    Fraction.new(rng.between(10, 999) * (2 * rng.below(2) - 1), rng.between(10, 999))
  }))

  start = Clock.monotonic()
  for k in 0..size {
    for i in k + 1..size {
      factor = rows[i][k].div(rows[k][k])
      rows[i][k] = Fraction.from_int(0)
      for j in k + 1..=size { rows[i][j] = rows[i][j].sub(factor.mul(rows[k][j])) }
    }
  }

  var unknowns = List.filled(size, Fraction.from_int(0)), checksum: u64 = 0
  for i in reverse 0..size {
    var rest = rows[i][size]
    for j in i + 1..size { rest = rest.sub(rows[i][j].mul(unknowns[j])) }
    unknowns[i] = rest.div(rows[i][i])
    checksum = mixed_in(checksum, unknowns[i])
  }

  report("solve", start, checksum)
}

fn harmonic() {
  start = Clock.monotonic()
  total = harmonic_sum(100_000)
  report("harmonic", start, mixed_in(0, total))
}

// Values portfolios of ten holdings each, with 5 million multiplications and additions in all.
fn prices(edit rng: Rng) {
  amounts = List.filled_by(4096, _ => Fraction.new(rng.between(1, 1_000_000), 100))
  shares = List.filled_by(4096, _ => Fraction.new(rng.between(1, 5000), rng.between(1, 64)))

  start = Clock.monotonic()
  var checksum: u64 = 0
  for _ in 0..250_000 {
    var total = Fraction.from_int(0)
    for _ in 0..10 {
      total = total.add(amounts[rng.below(4096)].mul(shares[rng.below(4096)]))
    }

    checksum = mixed_in(checksum, total)
  }

  report("prices", start, checksum)
}

fn sort(edit rng: Rng) {
  var xs = List.filled_by(200_000, _ => {
    numerator = random_nat(edit rng, rng.between(1, 4))
    ratio(numerator, random_nat(edit rng, rng.between(1, 4)))
  })

  start = Clock.monotonic()
  xs.sort_with((x, y) => x.compare(y) < 0)
  var checksum: u64 = 0
  for x in xs { checksum = mixed_in(checksum, x) }
  report("sort", start, checksum)
}

// Reads decimals of 20 to 60 digits, and finds the closest fraction to each.
fn decimals(edit rng: Rng) {
  texts = List.filled_by(200_000, _ => {
    var text = "{rng.below(10)}."
    for _ in 1..rng.between(20, 60) { text.add_int(rng.below(10)) }
    text
  })

  start = Clock.monotonic()
  var checksum: u64 = 0
  for text in texts {
    checksum = mixed_in(checksum, Fraction.parse(text).closest(10.pow(rng.between(2, 18))))
  }

  report("decimals", start, checksum)
}

// Parts of 10,000 to 100,000 digits. In every other pair, one long factor is in both denominators
// or in a numerator and the other's denominator.
fn long(edit rng: Rng) {
  pairs = List.filled_by(100, i => {
    words = rng.between(520, 5190)
    shared = if i % 2 == 0 { 0 } else { words / 2 }
    factor = random_nat(edit rng, shared).add(Nat.from_u64(1))
    [a, b, c, d] = List.filled_by(4, part => {
      if part == 1 or part == 3 - i / 2 % 2 {
        random_nat(edit rng, words - shared).mul(factor)
      } else {
        random_nat(edit rng, words)
      }
    }) else panic("there are four")

    (ratio(a, b), ratio(c, d))
  })

  start = Clock.monotonic()
  var checksum: u64 = 0
  for (x, y) in pairs {
    limit = x.denominator.shr(x.denominator.bit_length() / 2)
    checksum = mixed_in(mixed_in(checksum, x.add(y)), x.mul(y))
    checksum = mixed_in(mixed_in(checksum, x.div(y)), x.closest_big(limit))
  }

  report("long", start, checksum)
}

fn main() {
  chosen = Env.args()
  for part in parts {
    if not chosen.is_empty() and not chosen.any(name => name == part) { continue }

    var rng = random.new(1)
    match part {
      "solve" => solve(edit rng)
      "harmonic" => harmonic()
      "prices" => prices(edit rng)
      "sort" => sort(edit rng)
      "decimals" => decimals(edit rng)
      else => long(edit rng)
    }
  }
}
