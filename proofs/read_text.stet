part of fractions

internal proof fn digits_join(first: [u8], second: [u8]) {
  decreases second.size
  claim value_of_digits(first + second, 10)
    == value_of_digits(first, 10) * power(10, second.size) + value_of_digits(second, 10)

  if second.size > 0 { digits_join(first, second[..second.size - 1]) }
}

proof fn chunk_fits(chunk: [u8]) {
  require chunk.size <= word_digits
  claim powers_of_ten[chunk.size] == power(10, chunk.size)
  claim if are_digits(chunk) { value_of_digits(chunk, 10) < 1 << 64 }
}

internal proof fn zeros_add_nothing(zeros: [u8]) {
  require every c in zeros { c == '0' }
  decreases zeros.size
  claim value_of_digits(zeros, 10) == 0

  if zeros.size > 0 { zeros_add_nothing(zeros[..zeros.size - 1]) }
}

// Zeros at the end of the places multiply the digits' value and its power of ten alike.
proof fn zeros_are_dropped(whole: [u8], places: [u8], count: Int, n: Int, d: Int) {
  require 0 <= count <= places.size, every c in places[count..] { c == '0' }
  require n * power(10, count) == value_of_digits(whole + places[..count], 10) * d
  claim n * power(10, places.size) == value_of_digits(whole + places, 10) * d

  digits_join(whole + places[..count], places[count..])
  zeros_add_nothing(places[count..])
  big.exponents_add(10, count, places.size - count)
}

// Digits that end in 5 are odd, so only fives can cancel.
proof fn fives_cancel(value: Int, count: Int, above: Int, below: Int) {
  require value >= 0,
    value % 2 == 1,
    count >= 0,
    divisors.are_rests(above, below, value, power(5, count))
  claim above * power(10, count) == value * (below * power(2, count))
  claim are_coprime(above, below * power(2, count))

  powers.ten_is_five_times_two(count)
  divisors.odd_is_coprime(value, count)
  divisors.coprime_to_product(above, below, power(2, count))
}

// Other digits that don't end in 0 have no five, so only twos can cancel.
proof fn twos_cancel(value: Int, count: Int, twos: Int, above: Int) {
  require above >= 0, 0 <= twos <= count, above * power(2, twos) == value
  require count == 0 or value % 5 != 0, twos == count or above % 2 == 1

  spec below = power(5, count) * power(2, count - twos)
  claim above * power(10, count) == value * below and are_coprime(above, below)

  powers.ten_is_five_times_two(count)
  if twos < count { divisors.odd_is_coprime(above, count - twos) }
  if count > 0 {
    // This is the inverse of the value, modulo 5.
    spec inverse = [0, 1, 3, 2, 4][value % 5]
    prove inverse * value % 5 == 1
    divisors.coprime_parts(above, power(2, twos), 5, 1)
    divisors.coprime_to_power(above, 5, count)
  }

  divisors.coprime_to_product(above, power(5, count), power(2, count - twos))
}
