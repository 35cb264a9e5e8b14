# Notes

## Rules that must always hold
1. A sum, difference, product or quotient is exact, however long the numbers are.
2. Every fraction that I get is in lowest terms, with a positive denominator. So zero is 0/1, and
   has no sign.
3. A step guessed from leading words is applied only when it's certain to hold for the whole numbers.
4. A comparison is never wrong, however close the two fractions are.
5. The closest fraction's denominator is at most my limit, and no fraction within that limit is
   closer. So one that's already within it is its own closest.
6. Dividing by zero is refused, and never gives me a fraction.
7. A rounded answer is my exact value rounded once, in the way that I chose, however near it lies to
   a tie or a boundary. So a value that already fits is unchanged.
8. Fixed or scientific text reads back as exactly the rounded value, if its exponent is within the
   limit. A finite float, of 32 or 64 bits, comes back from its fraction as an equal float.

## Other rules that a user would notice
- Text may begin with `+` or `-`, and a decimal may leave out the digits on one side of its point.
  An exponent is `e` or `E`, an optional sign, and one or more digits. Spaces and a sign on the
  denominator are refused.
- Fixed text has at least one digit before its point, and no point with 0 places or fewer. A value
  that rounds to zero has no minus sign.
- Scientific text has one digit before its point, and no point if that's the only one. That digit is
  0 only for zero, whose exponent is 0. The exponent has no plus sign or padding.
- With one significant digit, a tie between 9 and 10 counts 10 as the even one, so 9.5 is `1e1`.
- At either size, zero becomes the float +0, and any other value that rounds to zero keeps its sign.
- A value is too large for a 32-bit float if its magnitude is 2^128 - 2^103 or more. That's halfway
  from the largest float to 2^128, and the tie goes to infinity.
- `compare` cancels nothing. If the leading bits can't decide, it multiplies in full, which is much
  quicker than finding a common divisor.
- Only the native build's speed matters.
