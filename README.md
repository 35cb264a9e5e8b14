# fractions

Exact fractions of unlimited size, as a Stet package. Common factors are canceled by Lehmer's
algorithm, which works out many steps of Euclid's from the leading words, and applies them to the
whole numbers in one pass.

Add it to a project with `stet add PATH/TO/THIS/FOLDER local/fractions`.

```stet
import local/fractions { Fraction }

fn main() {
  total = Fraction.new(1, 6).add(Fraction.parse("0.25"))
  Console.print("{total}")  // 5/12

  pi = Fraction.parse("3.14159265358979323846")
  Console.print("{pi.closest(max_denominator: 1000)}")  // 355/113
}
```

demo/main.stet is a longer example. Build it with `stet build demo/main.stet -o tmp/demo`.

| Call | What it does |
|-|-|
| `Fraction.new(n, d)`, `Fraction.from_int(n)` | Makes a fraction from Ints. |
| `Fraction.from_integers(n, d)` | Makes one from two `big.Integer`s. |
| `Fraction.parse(text)`, `"{x}"` | Reads `7`, `-3/4` or `1.25`, and prints `7` or `-3/4`. |
| `x.numerator`, `x.denominator` | A `big.Integer` and a `big.Nat`, in lowest terms. |
| `add`, `sub`, `mul`, `div`, `neg`, `reciprocal` | Exact arithmetic, which cancels before it multiplies. |
| `x.compare(y)`, `x == y` | `compare` returns -1, 0 or 1. A Fraction can be a Map's key. |
| `x.closest(max_denominator)` | The closest fraction whose denominator is at most that Int. |
| `x.closest_big(max_denominator)` | The same, for a `big.Nat`. |
| `fractions.gcd(a, b)` | The greatest common divisor of two `big.Nat`s. |

A call fails with `DivisionByZero`, `NotAFraction` or `LimitBelowOne`. Nothing limits a number's
size, so limit input from outside yourself. The time depends on the values, so don't use it for
secrets.

## How it works
Numbers are arrays of 64-bit words, in the `big` library's types. The long loops turn them into
digits that are held in floats, and work on eight at a time with fused multiply-adds.

- euclid/guess.stet finds about 45 bits' worth of certain steps from the leading 126 bits.
- euclid/pair.stet applies those steps to both numbers in one pass, during the next guess.
- euclid/run.stet keeps the cofactors of all the steps. For hundreds of words or more, it guesses
  from long leading parts in the same way (the half-gcd), so the time isn't quadratic.
- euclid/lehmer.stet is the common divisor, and cancel.stet divides by it.
- arithmetic/ multiplies and divides, and leaves some lengths to the `big` library.
- closest.stet reads the closest fraction from the cofactors, and order.stet compares.
- word_ratio.stet, closest_short.stet and euclid/short.stet do short numbers in registers.

From ten words up, a call may use other cores, and `STET_CORES=1` prevents that. The speed on long
numbers needs an optimized build and a processor with fused multiply-adds. A development build is
many times slower, and JavaScript and Wasm, which haven't been timed, are likely to be too.

bench/load.stet times a caller's mix of work, and bench/main.stet times random numbers. These are
rough figures from a shared x86-64 server with four cores and AVX-512. For `closest`, the limit is
half as long as the denominator.

| Words in each part | `big`'s gcd | `gcd` | `add` | `mul` | `closest` |
|-:|-:|-:|-:|-:|-:|
| 1 | 0.12 µs | 0.12 µs | 0.18 µs | 0.28 µs | 0.42 µs |
| 16 | 7 µs | 5 µs | 6 µs | 11 µs | 4.5 µs |
| 1,000 | 3.9 ms | 0.63 ms | 0.77 ms | 1.0 ms | 0.65 ms |
| 10,000 | 300 ms | 19 ms | 27 ms | 28 ms | 15 ms |
| 100,000 | | 0.49 s | 0.56 s | 0.56 s | 0.40 s |

## What's proved
These rest on the `big` library's own claims, and are about calls that return.
- `from_int` gives the value that was asked for, and `neg` and `reciprocal` give the exact answer.
- `new`, `from_integers`, `div` and `reciprocal` fail just when they would divide by zero.
- Guessed steps that meet the test for certainty leave two positive numbers with the larger first,
  whatever the other words are. That every guess meets that test is only tested.

## What's checked at run time
Every denominator is positive, and a factor divides each long number that it's canceled from. A
long product's coefficients have to round cleanly, and guessed steps may not leave a negative
number. A call panics otherwise, which only a bug in this package could cause.

## What's only tested
- `new`, `from_integers`, `add`, `sub`, `mul` and `div` give the exact value. They're compared with
  the schoolbook formulas, and the products and quotients under them with the `big` library's.
- Results are in lowest terms, and `gcd` finds the greatest divisor. Both are compared with the plain
  form of Euclid's algorithm.
- Guesses, passes, and steps from long leading parts are just the plain algorithm's steps.
- `compare` agrees with cross-multiplying, even for fractions that differ only in their last bit.
- No fraction within the limit is closer than `closest`'s, and its own denominator is within the
  limit. It's compared with a search of every denominator for small limits, and with a walk down the
  Stern-Brocot tree for long ones.
- Parsing and printing, and that every call ends without a panic.

test/long.sh builds checks/long.stet, which checks known identities on numbers of up to two million
bits.
