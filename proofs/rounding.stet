part of rounding

proof fn rounding_is_unique(found: Int, n: Int, d: Int, rounding: Round) {
  require d > 0, is_rounded_quotient(found, n, d, rounding)
  claim found == rounded_quotient(n, d, rounding)

  prove -1 <= found - rounded_quotient(n, d, rounding) <= 1
}
