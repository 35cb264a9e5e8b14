# Notes

## Open questions about the spec
None.

## Rules that must always hold
1. A sum, difference, product or quotient is exact, however long the numbers are.
2. Every fraction that I get is in lowest terms, with a positive denominator.
3. A step guessed from leading words is applied only when it's certain to hold for the whole numbers.
4. A comparison is never wrong, however close the two fractions are.
5. The closest fraction keeps to my limit, and no fraction within that limit is closer.
6. Dividing by zero is refused, and never gives me a fraction.
7. A rounded answer is my exact value rounded once, in the way that I chose, however near it lies to
   a tie or a boundary.
8. Fixed or scientific text reads back as exactly the rounded value, if its exponent is within the
   limit. A finite float, of 32 or 64 bits, comes back from its fraction as an equal float.

## Other rules that a user would notice
- Zero is 0/1, and has no sign.
- Text may begin with `+` or `-`, and a decimal may leave out the digits on one side of its point.
  Spaces and a sign on the denominator are refused.
- A whole number or a decimal may end in `e` or `E`, an optional sign, and one or more digits. The
  form with a slash takes no exponent.
- The limit on an exponent is on its value as it's written, even if the number is zero. Malformed
  text is refused as malformed, whatever its exponent.
- The closest fraction's denominator may equal the limit.
- A tie for closest goes to the smaller denominator, and then toward zero.
- A fraction that's already within the limit is its own closest. A limit below 1 is always refused.
- `compare` cancels nothing. If the leading bits can't decide, it multiplies in full, which is much
  quicker than finding a common divisor.
- A value that already fits is unchanged by all seven ways of rounding.
- Fixed text has exactly its places after the point, and at least one digit before it. With 0 places
  or fewer there's no point. A value that rounds to zero has no minus sign.
- Scientific text has exactly its count of digits, with one before the point, and no point if that's
  the only one. The first is 0 only for zero, whose exponent is 0. The exponent has no plus sign or
  padding, and may be of any size.
- With one significant digit, a tie between 9 and 10 counts 10 as the even one, so 9.5 is `1e1`.
- At either size, zero becomes the float +0, and any other value that rounds to zero keeps its sign.
  Both of a float's zeros become 0.
- A value is too large for a 32-bit float if its magnitude is 2^128 - 2^103 or more. That's halfway
  from the largest float to 2^128, and the tie goes to infinity.
- Only the native build's speed matters.
