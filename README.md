# fractions

This Stet package does exact arithmetic on fractions of any size. Use it where a float's rounding
won't do, or where the numbers outgrow an Int. It adds, multiplies, divides and compares fractions,
finds the closest one with a small denominator, and converts to and from decimals and floats. Every
fraction that it gives you is in lowest terms, with a positive denominator.

## Using it
Add it to your project with `stet add PATH/TO/THIS/FOLDER local/fractions`. Then put this program in
src/main.stet, and run `stet run src/main.stet`. It prints what the comments show.

```stet
import local/fractions { Fraction }

fn main() {
  total = Fraction.new(1, 6).add(Fraction.parse("0.25"))
  Console.print("{total}")  // 5/12

  pi = Fraction.parse("3.14159265358979323846")
  Console.print("{pi.closest(max_denominator: 1000)}")  // 355/113

  Console.print(total.to_fixed(3, :half_even))  // 0.417
  Console.print(Fraction.parse("1.25e-3").to_scientific(2, :ceiling))  // 1.3e-3
  Console.print("{total.round(1, :floor).to_float()}")  // 0.4
  Console.print("{Fraction.from_float(0.1)}")  // 3602879701896397/36028797018963968
  Console.print("{total.to_f32()}")  // 0.41666666
  Console.print("{Fraction.from_f32(0.1)}")  // 13421773/134217728
}
```

demo/main.stet is a longer example, which `stet run demo/main.stet` runs from this folder.

| Call | What it does |
|-|-|
| `Fraction.new(n, d)`, `Fraction.from_int(n)` | Makes a fraction from Ints. |
| `Fraction.from_integers(n, d)` | Makes one from two `big.Integer`s. |
| `Fraction.parse(text)`, `"{x}"` | Reads `7`, `-3/4`, `1.25` or `1.25e-3`, and prints `7` or `-3/4`. |
| `x.numerator`, `x.denominator` | A `big.Integer` and a `big.Nat`, in lowest terms. |
| `add`, `sub`, `mul`, `div`, `neg`, `reciprocal` | Exact arithmetic, which cancels before it multiplies. |
| `x.compare(y)`, `x == y` | `compare` returns -1, 0 or 1. A Fraction can be a Map's key. |
| `x.closest(max_denominator)` | The closest fraction whose denominator is at most that Int. A tie goes to the smaller denominator, and then toward zero. |
| `x.closest_big(max_denominator)` | The same, for a `big.Nat`. |
| `x.round(places, rounding)` | A fraction, rounded to hundredths for 2 places, a whole number for 0, or hundreds for -2. |
| `x.to_fixed(places, rounding)` | That value with exactly that many places, as in `0.500`, `-12.30` or `1200`. |
| `x.to_scientific(digits, rounding)` | Exactly that many significant digits, as in `1.43e-4` or `-2e2`. |
| `x.to_float()` | The nearest F64, subnormals included. A tie goes to the even one. |
| `Fraction.from_float(f)` | The F64's exact value, and not that of its printed form. |
| `x.to_f32()`, `Fraction.from_f32(f)` | The same two for an F32. Narrowing `to_float`'s answer would round twice, and can give a different float. |
| `fractions.gcd(a, b)` | The greatest common divisor of two `big.Nat`s. |

`rounding` is one of the seven cases of Stet's own `Round`: `:floor`, `:ceiling`, `:down` (toward
zero), `:up` (away from zero), or to the nearest by `:half_even`, `:half_down` or `:half_up`, where
a tie goes to the even digit, toward zero or away from zero.

A call that's refused fails with one of these.

| Failure | When |
|-|-|
| `DivisionByZero` | A divisor or a denominator is 0. |
| `NotAFraction` | Text is malformed, whatever its exponent. The form with a slash takes no exponent. |
| `ExponentOutOfRange` | A written exponent isn't from -1,000,000 to 1,000,000, even on zero. |
| `LimitBelowOne` | The limit on a denominator is below 1. |
| `CountOutOfRange` | Places aren't from -10,000,000 to 10,000,000, or significant digits from 1 to 10,000,000. |
| `TooLargeForFloat` | The value would round to infinity as an F64. |
| `TooLargeForF32` | It would as an F32. |
| `NotFinite` | The float is infinite or NaN. |

`to_scientific` writes an exponent of any size, so `parse` refuses its text for a value that's large
or small enough. Nothing else limits a number's size, so limit input from outside yourself. Even
`1e1000000` takes 415 KB. The time depends on the values, so don't use it for secrets.

## What's proved, and what's only tested
The short answer is this.

- **It's proved that the answers are right, so long as four inner functions are.** That covers
  arithmetic, lowest terms, comparing, the closest fraction, rounding, reading text, and a float's
  exact value. Those four functions do the fast arithmetic on long numbers, and are only tested. A
  slip in one could give you a wrong answer with no panic.
- **Some things are proved without them.** Denominators are positive, fixed and scientific text
  spell the rounded value, and `to_f32` gives the nearest float. Every call but `to_float` is
  refused just when it should be.
- **The rule on guessed steps is only partly proved.** For speed, the package guesses steps of
  Euclid's algorithm from a number's leading words. A guess is proved to hold if it's made from the
  right leading bits, but picking out those bits and applying the guess are only tested.
- **`to_float` is only tested.** So are printing by `"{x}"`, some details of how text is laid out,
  and that every call ends without a panic.
- **The package hasn't been tried on arm64,** or on a processor without fused multiply-adds.

The rest of this section gives the details. All the proofs rest on the `big` library's own claims,
and don't cover a call that panics or never ends.

### Proved with no other assumption
- Every denominator is positive. In `closest`, that relies on a check at run time.
- `from_int`, `new`, `neg` and `reciprocal` give the exact value, and `new`'s is in lowest terms.
- Fixed and scientific text spell the exact value rounded once, in the chosen way, at the place that
  was asked for. Fixed text has as many digits after its point as were asked for.
- `to_f32` gives the nearest finite float, and a tie goes to the even one. It keeps the value's
  sign, and zero gives positive zero.
- Every call but `to_float` fails when the table of failures says, and at no other time. `parse` is
  also proved to choose the right one of its three failures.

### Proved if the four trusted functions are right
- `from_integers`, `parse`, `add`, `sub`, `mul`, `div`, `from_float` and `from_f32` give the exact
  value.
- Every fraction is in lowest terms, so two with the same value are `==`.
- `compare` is never wrong, and `gcd` finds the greatest common divisor.
- `closest` and `closest_big` keep to the limit, no fraction within it is closer, and a tie goes as
  the table of calls says.
- `round` gives the exact value rounded once, in the chosen way.
- Fixed and scientific text read back as the rounded value, unless `parse` refuses the exponent.
- A finite 32-bit float comes back from its fraction as an equal float.

The four hold a long number's digits in floats, and the prover can't follow that arithmetic. So
trusted.stet takes them on trust, with all that they call.

| Its job | What's assumed | When it's used |
|-|-|-|
| Multiplying (`transformed_product`) | A product that it returns is exact. | Both factors have 40 words or more. |
| Dividing (`long_divide`) | Its quotient and remainder are exact. | The divisor and the quotient have about 18 words or more. |
| Applying guesses to find a common divisor (`after_passes`) | It keeps the common divisor, and the larger number first. | The numbers have three words (about 39 decimal digits) or more. |
| Applying guesses and recording them (`Run.after_passes`) | It only adds steps of Euclid's algorithm, and stops before the numbers get too short. | Common divisors use it for numbers of hundreds of words. `closest` uses it at or very near a tie, or with a limit of about 60 bits or more. |

It's proved that the bounds set on their digits leave room in a float or an Int, so a change to a
constant that breaks one is refused. But the formulas for those bounds were worked out by hand. The
one for a product's rounding error follows Percival (2003), and a wrong product would take an error
half as large again.

### Partly proved: the rule on guessed steps
A step that's guessed from leading words is applied only when it's certain to hold for the whole
numbers. Three lemmas in euclid/ state the parts of that rule that are proved.

- If the leading bits are near enough to the whole numbers, a guess holds whatever the other words
  are (`certain_steps_hold`).
- The leading bits are that near, so long as the digits that they're cut from are within their
  bounds and are scaled rightly (`window_is_near`).
- On very long numbers, longer guesses are made from long leading parts. Those are steps of the
  plain algorithm too, assuming the four trusted functions (`run_is_euclids`).

Keeping the digits within their bounds, picking out the leading bits and applying a guess are the
work of the last two trusted functions, and so are only tested.

### Only tested
- The four trusted functions are compared with the `big` library and with the plain form of Euclid's
  algorithm, on random numbers and on long runs of extreme digits.
- Tests check that their digits keep to their bounds, and that the leading bits are near enough.
  These are `tested claim`s, which `stet test` calls partly tested, since it leaves out a claim that
  takes too many steps. trusted.tests gives them the steps for numbers of 60 to 300 words.
- `to_float` calls the `big` library's `divide_to_float`, whose answers aren't proved. So it's only
  tested that it gives the nearest float, that it refuses the right values, and that a 64-bit float
  comes back from its fraction. The tests try ties and a hair to each side of them, from the
  subnormals to the largest float.
- Tests check printing by `"{x}"`, and that `parse` reads it back.
- They check the rest of the form of fixed and scientific text, such as the count of digits that
  scientific text shows, and that there's no padding and no minus sign on zero.
- Only the tests show that calls end, and don't panic.

test/long.sh runs the programs in checks/ as optimized builds. They try the four trusted functions
on thousands of words, known identities on up to two million bits, the largest counts and exponents,
and floats from long numbers.

No proof or test is about speed, so none would notice if factors were canceled only after
multiplying. Run bench/load.stet for that.

### Checked at run time
- If a fast product's rounding leaves a digit in doubt, by over 1/4, the `big` library does the
  product instead. It also takes over from a long product or quotient that comes out as 0, which is
  how denominators stay positive even if the four trusted functions are wrong.
- A factor has to divide each long number that it's canceled from, guessed steps may not leave a
  negative number, and no division inside the package may be by 0. A call panics otherwise, which
  only a bug in this package could cause. In `closest`, that last check is what would stop a
  denominator of 0 if the four trusted functions were wrong.

### In your own proofs
Your claims can rely on what's proved about the calls, and vocabulary.stet and text_syntax.stet
define the terms to write them in. To assume the four trusted functions, start a claim with
`if fractions.floats_are_exact()`. Despite its name, that says nothing about `to_float`.

proved.stet has examples, such as that `x.add(y).sub(y)` is `x`. For a claim about what divides a
number, cite `fractions.gcd_is_greatest`, as its last two do. Your first `stet prove` then proves
this package again, which can take a minute or two.

## Speed
From ten words up, a call may use other cores, and `STET_CORES=1` prevents that. The speed on long
numbers needs an optimized build and a processor with fused multiply-adds. JavaScript, Wasm and a
development build give the same answers, but many times more slowly. There, from 4 to 1,000 words,
`gcd` takes 3 to 6 times as long as `big`'s own.

bench/load.stet times a caller's mix of work, and bench/main.stet times random numbers. These are
rough figures from a shared x86-64 server with four cores and AVX-512. For `closest`, the limit is
half as long as the denominator.

| Words in each part | `big`'s gcd | `gcd` | `add` | `mul` | `closest` |
|-:|-:|-:|-:|-:|-:|
| 1 | 0.12 µs | 0.12 µs | 0.18 µs | 0.28 µs | 0.42 µs |
| 16 | 7 µs | 5 µs | 6 µs | 11 µs | 4.5 µs |
| 1,000 | 3.9 ms | 0.63 ms | 0.77 ms | 1.0 ms | 0.65 ms |
| 10,000 | 300 ms | 19 ms | 27 ms | 28 ms | 15 ms |
| 100,000 | | 0.49 s | 0.56 s | 0.56 s | 0.40 s |

With parts of 100,000 digits, rounding to a million places, writing them or reading them back takes
under half a second. Ten million take up to 6 s, and about 100 MB.

## How it works
Numbers are arrays of 64-bit words, in the `big` library's types. Common factors are canceled by
Lehmer's algorithm, which works out many steps of Euclid's from the leading words, and applies them
to the whole numbers in one pass. The long loops turn the words into digits that are held in floats,
and work on eight at a time with fused multiply-adds.

- fractions.stet has the public calls and their claims, and failures.stet has their refusals.
- sums_and_products.stet adds and multiplies, order.stet compares, and closest.stet reads the
  closest fraction from the steps of Euclid's algorithm.
- read_text.stet reads a number, and write_text.stet writes one that rounding.stet has rounded.
  powers.stet makes their powers of ten.
- float_bits.stet takes a float apart, for binary32.stet and binary64.stet. binary32.stet also finds
  the nearest F32.
- euclid/lehmer.stet finds the common divisor, and cancel.stet divides by it.
- euclid/guess.stet finds about 45 bits' worth of certain steps from the leading 126 bits.
  euclid/pair.stet applies them to both numbers in one pass, during the next guess.
- euclid/run.stet keeps the cofactors of all the steps. For hundreds of words or more, it guesses
  from long leading parts in the same way (the half-gcd), so the time isn't quadratic.
- arithmetic/ multiplies and divides whole numbers, and leaves some lengths to the `big` library.
- word_ratio.stet, closest_short.stet and euclid/short.stet do short numbers in registers.
- ratio.stet, neighbors.stet, euclid/divisors.stet, euclid/cofactors.stet and the proofs/ folders
  hold the mathematics that the proofs use, and aren't compiled.
- helpers/ makes the numbers that the tests, checks and benchmarks try.
