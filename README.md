# fractions

Exact fractions of unlimited size, as a Stet package. Common factors are canceled by Lehmer's
algorithm, which works out many steps of Euclid's from the leading words, and applies them to the
whole numbers in one pass.

Add it to a project with `stet add PATH/TO/THIS/FOLDER local/fractions`.

```stet
import local/fractions { Fraction }

fn main() {
  total = Fraction.new(1, 6).add(Fraction.parse("0.25"))
  Console.print("{total}")  // 5/12

  pi = Fraction.parse("3.14159265358979323846")
  Console.print("{pi.closest(max_denominator: 1000)}")  // 355/113
}
```

demo/main.stet is a longer example. Build it with `stet build demo/main.stet -o tmp/demo`.

| Call | What it does |
|-|-|
| `Fraction.new(n, d)`, `Fraction.from_int(n)` | Makes a fraction from Ints. |
| `Fraction.from_integers(n, d)` | Makes one from two `big.Integer`s. |
| `Fraction.parse(text)`, `"{x}"` | Reads `7`, `-3/4` or `1.25`, and prints `7` or `-3/4`. |
| `x.numerator`, `x.denominator` | A `big.Integer` and a `big.Nat`, in lowest terms. |
| `add`, `sub`, `mul`, `div`, `neg`, `reciprocal` | Exact arithmetic, which cancels before it multiplies. |
| `x.compare(y)`, `x == y` | `compare` returns -1, 0 or 1. A Fraction can be a Map's key. |
| `x.closest(max_denominator)` | The closest fraction whose denominator is at most that Int. |
| `x.closest_big(max_denominator)` | The same, for a `big.Nat`. |
| `fractions.gcd(a, b)` | The greatest common divisor of two `big.Nat`s. |

A call fails with `DivisionByZero`, `NotAFraction` or `LimitBelowOne`. Nothing limits a number's
size, so limit input from outside yourself. The time depends on the values, so don't use it for
secrets.

## How it works
Numbers are arrays of 64-bit words, in the `big` library's types. That library adds, multiplies and
divides them, and this package does the rest.

- euclid/guess.stet finds about 57 bits' worth of certain steps from the leading 128 bits.
- euclid/pair.stet applies those steps to both numbers in place, in one pass.
- euclid/run.stet keeps the cofactors of all the steps. For hundreds of words or more, it guesses
  from long leading parts in the same way (the half-gcd), so the time isn't quadratic.
- euclid/lehmer.stet is the common divisor, and euclid/short.stet finishes it in registers.
- closest.stet reads the closest fraction from the cofactors, and order.stet compares.

bench/main.stet times random numbers. These are rough figures from one core of a shared x86-64
server. For `closest`, the limit is half as long as the denominator.

| Words in each part | `big`'s gcd | `gcd` | `add` | `mul` | `closest` |
|-:|-:|-:|-:|-:|-:|
| 1 | 0.11 µs | 0.13 µs | 0.3 µs | 0.4 µs | 0.9 µs |
| 16 | 8 µs | 6 µs | 8 µs | 14 µs | 5 µs |
| 1,000 | 3.2 ms | 1.8 ms | 2.2 ms | 4.1 ms | 1.7 ms |
| 10,000 | 340 ms | 56 ms | 73 ms | 120 ms | 43 ms |
| 100,000 | | 1.2 s | 1.4 s | 3.1 s | 1.1 s |

## What's proved
These rest on the `big` library's own claims, and are about calls that return.
- Every fraction has a positive denominator.
- `new`, `from_int` and `from_integers` give the value that was asked for, and `add`, `sub`, `mul`,
  `div`, `neg` and `reciprocal` give the exact answer. They fail just when they would divide by
  zero. That a factor really divides a number is checked each time one is canceled.
- Steps that are guessed from two leading words can be undone in whole numbers (their determinant is
  1 or -1), and leave two positive numbers with the larger first, whatever the other words are.
  Reading those two words, applying the steps, and that any steps are found at all are only tested.

## What's checked at run time
A pass panics if a result would be negative or too long. So do steps from a long leading part, if a
result is negative or the two are out of order. Only a bug in this package could cause either.

## What's only tested
- Results are in lowest terms, and `gcd` finds the greatest divisor. Both are compared with the plain
  form of Euclid's algorithm.
- Passes, and steps from long leading parts, are just the steps that the plain algorithm takes.
- `compare` agrees with cross-multiplying, even for fractions that differ only in their last bit.
- No fraction within the limit is closer than `closest`'s, and its own denominator is within the
  limit. It's compared with a search of every denominator for small limits, and with a walk down the
  Stern-Brocot tree for long ones.
- Parsing and printing, and that every call ends without a panic.

test/long.stet checks known identities on numbers of up to two million bits.
