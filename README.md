# fractions

Exact fractions of unlimited size, as a Stet package. Common factors are canceled by Lehmer's
algorithm, which works out many steps of Euclid's from the leading words, and applies them to the
whole numbers in one pass.

Add it to a project with `stet add PATH/TO/THIS/FOLDER local/fractions`.

```stet
import local/fractions { Fraction }

fn main() {
  total = Fraction.new(1, 6).add(Fraction.parse("0.25"))
  Console.print("{total}")  // 5/12

  pi = Fraction.parse("3.14159265358979323846")
  Console.print("{pi.closest(max_denominator: 1000)}")  // 355/113

  Console.print(total.to_fixed(3, :half_even))  // 0.417
  Console.print(Fraction.parse("1.25e-3").to_scientific(2, :ceiling))  // 1.3e-3
  Console.print("{total.round(1, :floor).to_float()}")  // 0.4
  Console.print("{Fraction.from_float(0.1)}")  // 3602879701896397/36028797018963968
  Console.print("{total.to_f32()}")  // 0.41666666
  Console.print("{Fraction.from_f32(0.1)}")  // 13421773/134217728
}
```

demo/main.stet is a longer example. Build it with `stet build demo/main.stet -o tmp/demo`.

| Call | What it does |
|-|-|
| `Fraction.new(n, d)`, `Fraction.from_int(n)` | Makes a fraction from Ints. |
| `Fraction.from_integers(n, d)` | Makes one from two `big.Integer`s. |
| `Fraction.parse(text)`, `"{x}"` | Reads `7`, `-3/4`, `1.25` or `1.25e-3`, and prints `7` or `-3/4`. |
| `x.numerator`, `x.denominator` | A `big.Integer` and a `big.Nat`, in lowest terms. |
| `add`, `sub`, `mul`, `div`, `neg`, `reciprocal` | Exact arithmetic, which cancels before it multiplies. |
| `x.compare(y)`, `x == y` | `compare` returns -1, 0 or 1. A Fraction can be a Map's key. |
| `x.closest(max_denominator)` | The closest fraction whose denominator is at most that Int. |
| `x.closest_big(max_denominator)` | The same, for a `big.Nat`. |
| `x.round(places, rounding)` | A fraction, rounded to hundredths for 2 places, a whole number for 0, or hundreds for -2. |
| `x.to_fixed(places, rounding)` | That value with exactly that many places, as in `0.500`, `-12.30` or `1200`. |
| `x.to_scientific(digits, rounding)` | Exactly that many significant digits, as in `1.43e-4` or `-2e2`. |
| `x.to_float()` | The nearest F64, subnormals included. A tie goes to the even one. |
| `Fraction.from_float(f)` | The F64's exact value, and not that of its printed form. |
| `x.to_f32()`, `Fraction.from_f32(f)` | The same two for an F32. Narrowing `to_float`'s answer would round twice, and can give a different float. |
| `fractions.gcd(a, b)` | The greatest common divisor of two `big.Nat`s. |

`rounding` is one of the seven cases of Stet's own `Round`: `:floor`, `:ceiling`, `:down` (toward
zero), `:up` (away from zero), or to the nearest by `:half_even`, `:half_down` or `:half_up`, where
a tie goes to the even digit, toward zero or away from zero.

| Failure | When |
|-|-|
| `DivisionByZero` | A divisor or a denominator is 0. |
| `NotAFraction` | Text is malformed, whatever its exponent. The form with a slash takes no exponent. |
| `ExponentOutOfRange` | A written exponent isn't from -1,000,000 to 1,000,000, even on zero. |
| `LimitBelowOne` | The limit on a denominator is below 1. |
| `CountOutOfRange` | Places aren't from -10,000,000 to 10,000,000, or significant digits from 1 to 10,000,000. |
| `TooLargeForFloat` | The value would round to infinity as an F64. |
| `TooLargeForF32` | It would as an F32. |
| `NotFinite` | The float is infinite or NaN. |

`to_scientific` writes an exponent of any size, so `parse` refuses its text for a value that's large
or small enough. Nothing else limits a number's size, so limit input from outside yourself. Even
`1e1000000` takes 415 KB. The time depends on the values, so don't use it for secrets.

## How it works
Numbers are arrays of 64-bit words, in the `big` library's types. The long loops turn them into
digits that are held in floats, and work on eight at a time with fused multiply-adds.

- euclid/guess.stet finds about 45 bits' worth of certain steps from the leading 126 bits.
- euclid/pair.stet applies those steps to both numbers in one pass, during the next guess.
- euclid/run.stet keeps the cofactors of all the steps. For hundreds of words or more, it guesses
  from long leading parts in the same way (the half-gcd), so the time isn't quadratic.
- euclid/lehmer.stet is the common divisor, and cancel.stet divides by it.
- arithmetic/ multiplies and divides, and leaves some lengths to the `big` library.
- closest.stet reads the closest fraction from the cofactors, and order.stet compares.
- rounding.stet rounds by one exact division, notation.stet writes the digits, and decimal.stet
  reads them. binary64.stet takes a float apart, and the `big` library finds the nearest one.
  binary32.stet does both jobs for an F32.
- word_ratio.stet, closest_short.stet and euclid/short.stet do short numbers in registers.
- ratio.stet, neighbors.stet, euclid/divisors.stet, euclid/cofactors.stet and the proofs/ folders
  hold the mathematics that the proofs use, and aren't compiled.

From ten words up, a call may use other cores, and `STET_CORES=1` prevents that. The speed on long
numbers needs an optimized build and a processor with fused multiply-adds. JavaScript, Wasm and a
development build give the same answers, but many times more slowly. There, from 4 to 1,000 words,
`gcd` takes 3 to 6 times as long as `big`'s own. The package hasn't been tried on arm64, or on a
processor without fused multiply-adds.

bench/load.stet times a caller's mix of work, and bench/main.stet times random numbers. These are
rough figures from a shared x86-64 server with four cores and AVX-512. For `closest`, the limit is
half as long as the denominator.

| Words in each part | `big`'s gcd | `gcd` | `add` | `mul` | `closest` |
|-:|-:|-:|-:|-:|-:|
| 1 | 0.12 µs | 0.12 µs | 0.18 µs | 0.28 µs | 0.42 µs |
| 16 | 7 µs | 5 µs | 6 µs | 11 µs | 4.5 µs |
| 1,000 | 3.9 ms | 0.63 ms | 0.77 ms | 1.0 ms | 0.65 ms |
| 10,000 | 300 ms | 19 ms | 27 ms | 28 ms | 15 ms |
| 100,000 | | 0.49 s | 0.56 s | 0.56 s | 0.40 s |

With parts of 100,000 digits, rounding to a million places, writing them or reading them back takes
under half a second. Ten million take up to 6 s, and about 100 MB.

## What's proved
The proofs rest on the `big` library's own claims, and don't cover a call that panics or never ends.

These need no other assumption:
- Every denominator is positive. In `closest`, that relies on a check at run time.
- `from_int`, `new`, `neg` and `reciprocal` give the exact value, and `new`'s is in lowest terms.
- Fixed and scientific text spell the exact value rounded once, in the chosen way, at the place that
  was asked for. Fixed text has as many digits after its point as were asked for.
- `to_f32` gives the nearest finite float, and a tie goes to the even one. It keeps the value's
  sign, and zero gives positive zero. The same rules for `to_float` are only tested.
- These calls fail when they should, and at no other time:
  - `new`, `from_integers`, `div` and `reciprocal`, when they would divide by zero.
  - `parse`, when the text isn't a number, its denominator is 0 or its exponent is beyond the
    limit, each with its own failure.
  - `closest` and `closest_big`, when the limit is below 1.
  - `round`, `to_fixed` and `to_scientific`, when the count is out of range.
  - `from_float` and `from_f32`, when the float isn't finite.
  - `to_f32`, when the value would round to infinity.

These **assume that four inner functions are right**. Those do the fast arithmetic on long numbers,
and are only tested. The next section lists them.
- `from_integers`, `parse`, `add`, `sub`, `mul`, `div`, `from_float` and `from_f32` give the exact
  value.
- Every fraction is in lowest terms, so two with the same value are `==`.
- `compare` is never wrong, and `gcd` finds the greatest common divisor.
- `closest` and `closest_big` keep to the limit, and no fraction within it is closer. A tie goes to
  the smaller denominator, and then toward zero.
- `round` gives the exact value rounded once, in the chosen way.
- Fixed and scientific text read back as the rounded value, unless `parse` refuses the exponent.
- A finite 32-bit float comes back from its fraction as an equal float.

A step that's guessed from leading words is applied only when it's certain to hold for the whole
numbers. **That rule is partly proved.** Given the right leading bits, a guess is proved to hold
whatever the other words are. Picking out those bits and applying the guess are only tested, since
two of the four functions do that. The half-gcd's longer guesses are proved to hold, assuming the
four.

Your own claims can use the rules about calls. To assume the four functions, start a claim with
`if fractions.floats_are_exact()`. proved.stet has examples, such as that `x.add(y).sub(y)` is `x`.
For a claim about what divides a number, cite `fractions.gcd_is_greatest`, as its last two do. Your
first `stet prove` then proves this package again, which takes a minute or two.

## Where the proofs stop
Four functions hold a long number's digits in floats, for speed, and the prover can't follow that
arithmetic. So trusted.stet takes them on trust, with all that they call. `floats_are_exact()` says
that these four are right, and says nothing about `to_float`.

| Function | What's assumed | When it's used |
|-|-|-|
| `transformed_product` | A product that it returns is exact. | Both factors have 40 words or more. |
| `long_divide` | Its quotient and remainder are exact. | The divisor and the quotient have about 18 words or more. |
| `after_passes` | It keeps the common divisor, and the larger number first. | A common divisor, from three words (about 39 decimal digits) up. |
| `Run.after_passes` | It only adds steps of Euclid's algorithm, and stops before the numbers get too short. | The half-gcd, and `closest` at or very near a tie, or with a limit of about 60 bits or more. |

The last two are the passes of euclid/pair.stet. A pass cuts a window, which is a number's leading
bits, from each number, asks for a guess and applies it. The guess is certain if each window is
within `window_doubt` of its whole number. It's proved that a window is that near, so long as the
pass keeps its digits within their bounds and scales them rightly.

The bounds on float digits are constants, and it's proved that they leave room in a float or an Int.
So a change to `rows_between_carries`, `cofactor_bits` or `max_transform_words` that breaks one is
refused. The formulas for those bounds were worked out by hand. The one for a transform's rounding
error follows Percival (2003), and a wrong product would take an error half as large again.

## What's checked at run time
- If a coefficient of a transform is over 1/4 from a whole number, the `big` library does the
  product instead. It also takes over from a long product or quotient that comes out as 0, which is
  how denominators stay positive even if the four functions are wrong.
- A factor has to divide each long number that it's canceled from, guessed steps may not leave a
  negative number, and no division inside the package may be by 0. A call panics otherwise, which
  only a bug in this package could cause. In `closest`, that last check is what would stop a
  denominator of 0 if the four functions were wrong.

## What's only tested
- The four functions above. They're compared with the `big` library and the plain form of Euclid's
  algorithm, on random numbers and on long runs of extreme digits.
- That digits keep to their bounds in a long division and in a pass, and that each window is within
  `window_doubt` of its whole number. These are `tested claim`s, so they're checked during other
  tests too. `stet test` calls them partly tested, since it leaves out a claim that takes too many
  steps. trusted.tests gives them the steps for numbers of 60 to 300 words.
- Printing by `"{x}"`, and that `parse` reads it back.
- The rest of the form of fixed and scientific text, such as the count of digits that scientific
  text shows, no padding and no minus sign on zero.
- `to_float`, and so that a 64-bit float comes back from its fraction. It's the `big` library's
  `divide_to_float`, whose answers aren't proved. The tests try it at ties and a hair to each side,
  from the subnormals to the largest float.
- That every call ends without a panic.

test/long.sh runs three optimized programs. checks/trusted.stet tries the four functions on numbers
of thousands of words, checks/long.stet checks known identities on up to two million bits, and
checks/decimals.stet tries the largest counts and exponents, and floats from long numbers.

The proofs and tests are about answers, and none is about speed. So none would notice if factors
were canceled only after multiplying. Run bench/load.stet for that.
