# Reviews

## 2027-01-07: third review, of other builds, other hosts and longer numbers
No bug was found, and there's nothing new for the owner to decide.

### What was tried
- 342,000 cases against Python's `fractions`, on a plain build, AVX2, `--min` and an importer's
  release, and 142,000 of them on JavaScript and Wasm. They cover arithmetic, `closest`, rounding,
  text and both sizes of float. The numbers have repeating digits or quotients, or lie near a power,
  and the text has hundreds of padding zeros, or a stray NUL, space or digit of another script.
- Parts of up to ten million digits, where README.md's times for decimals stop at 100,000. Rounding
  to ten million places and printing agreed with GMP, and no call took over 10 s. Reading ten
  million digits, such as those of 1/2^10,000,000, took about a second at most.
- `closest_big` with limits of about two million bits, at a tie and a hair to each side. The answers
  were known from ten patterns of quotients, and each took under 2 s.
- Calls from Python, through a caller that exports them: with the processor set to round up, down or
  toward zero, or to flush subnormals, from eight threads with small stacks, and after a fork. The
  answers didn't change, and memory stayed level over 220,000 calls.
- Calls that `tasks.isolated` stops partway, for memory or time. Later calls were still right.
- A long Fraction in a `const`, which equals the one that's worked out at run time. The compiler
  refuses `<` and `sorted` on Fractions, so they can't be put in order of numerator by mistake.

Node 22's own WASI crashed on a 22 MB input, before any call to this package. Running it with
`--no-turbo-fast-api-calls` avoids that.

Not tried: arm64, and a processor without fused multiply-adds.

## 2027-01-07: second review, with decimals and both sizes of float
No bug was found, and there's nothing new for the owner to decide.

### What was tried
- An importing program against Python's `fractions`, on 1.5 million cases: all seven ways of
  rounding at ties and a hair from them, carries into a new digit, text read back, both sizes of
  float, arithmetic on chosen quotients, ties for `closest`, and the ends of an Int. They include
  every text of up to six characters from `05.eE+-/`, but for those with four-digit exponents.
  Another 210,000 ran on a development build or on one core.
- `to_float`, which isn't proved, and `to_f32`, on 153,000 values from 1/2 to 2^-1199 of a step away
  from a tie, at zero, the subnormals, powers of two and the largest float.
- Canceling, multiplying and rounding against GMP, on 79,000 cases with factors of up to 1.5 million
  bits: runs of extreme digits, and lengths on each side of where the method changes.
- The four trusted functions on 0, 1, equal numbers and the edges of words and digits, since one
  wrong answer there would empty every claim that assumes them.
- The largest counts and exponents, for time and memory. Ten million places took at most 4.6 s and
  79 MB, and putting 16 million bits in lowest terms took 1.2 s.
- As an importer: README.md's example, equal values from different calls as one key of a Map, and
  proofs of proved.stet's laws and of five new claims about floats and `round`.
- The gaps that README.md names. `9.995e1000000` is read, but to three digits it's `1.00e1000001`,
  which `parse` refuses. The ticket for decimals asked for that.

Not tried: arm64, AVX2, JavaScript and Wasm.

## 2027-01-07: independent review
No wrong answer, panic or runaway time was found.

### Fixed
A caller couldn't prove that `fractions.gcd(a, b)` divides `a`, or that nothing above 1 divides both
parts of a fraction, though README.md offers both for callers' claims. `stet prove` said "not
proved". They can now, by citing `fractions.gcd_is_greatest`.

### For the owner to decide
The owner has since settled all four, with no change to the program. NOTES.md has the rules, and the
float code may stay tested so long as README.md says so.

1. **May the denominator equal the limit?** It may: `pi.closest(113)` is 355/113. SPEC.md also says
   "stays under a limit", which would give 333/106. This and the rule for ties are in NOTES.md.
2. **Do JavaScript and Wasm matter?** They have no fused multiply-add, so at 1,000 words `gcd` takes
   510 ms and 56 ms, where `big`'s takes 93 ms and 10 ms, and a native build takes 0.7 ms. The
   answers are right. Mending it would take a second set of loops, on integers.
3. **Should `compare` cancel first?** SPEC.md can be read that way. It multiplies in full when the
   leading bits can't decide, which gives the same answer.
4. **Is it enough that the float code is only tested?** Most of the proofs assume it, and a slip in
   it could give a wrong answer with no panic. Nothing below broke it.

### What was tried
- An importing program against Python's `fractions`, on 1.8 million cases of up to 200,000 bits a
  factor: chosen quotients, runs of extreme digits, ties, limits at a convergent, and spoiled text.
  Another 48,000 ran on AVX2, development, JavaScript and Wasm builds.
- The four float functions, the split division and the short exact quotient against `big`, for 5
  million rounds, with the splitting lengths lowered.
- 6,000 of the longest transforms, on square waves of the largest digits. No coefficient was over
  1/32 from a whole number.
- Times at 25,000 and 200,000 words, for 16 patterns of quotients and for operands of unequal
  length. None grew quadratically, and the worst `gcd` took five times as long as an ordinary one.
  Text of 7.7 MB is read or printed in under 3 s.
- Calls from parallel loops and tasks, Fractions as keys, and building or editing a Fraction from
  outside, which is refused. An importer proves the package again in about a minute.
- Eleven slips made on purpose in code that isn't proved. The tests caught ten. The other only takes
  away spare room in a transform, and changes no answer.

Not tried: arm64, and a processor without fused multiply-adds.
