# Notes

## Open questions about the spec
- **May the denominator equal the limit?** SPEC.md says both "stays under a limit" and "within the
  denominator limit". Here it may, and the parameter is called `max_denominator` to say so. A caller
  who wants it strictly under `n` passes `n - 1`.
- **Which of two equally close fractions is the closest?** SPEC.md doesn't say. Here it's the one
  with the smaller denominator, and between two whole numbers, the one nearer to zero.

## Rules that must always hold
1. A sum, difference, product or quotient is exact, however long the numbers are.
2. Every fraction that I get is in lowest terms, with a positive denominator.
3. A step guessed from leading words is applied only when it's certain to hold for the whole numbers.
4. A comparison is never wrong, however close the two fractions are.
5. The closest fraction keeps to my limit, and no fraction within that limit is closer.
6. Dividing by zero is refused, and never gives me a fraction.

## Other rules that a user would notice
- Zero is 0/1, and has no sign.
- Text may begin with `+` or `-`, and a decimal may leave out the digits on one side of its point.
  Spaces, exponents and a sign on the denominator are refused.
- A fraction that's already within the limit is its own closest. A limit below 1 is always refused.
- `compare` cancels nothing. If the leading bits can't decide, it multiplies in full, which is much
  quicker than finding a common divisor.
