// Powers of ten and of five, for reading and rounding decimals.
import big { Nat, power }

type PowersOfFive { powers: List<Nat> }
  claim every n, found in @powers { found.value() == power(5, n) }

const fives: PowersOfFive = PowersOfFive.new(100)

fn PowersOfFive.new(count: Size) -> PowersOfFive {
  PowersOfFive { powers: List.filled_by(count, n => Nat.from_u64(5).pow(n)) }
}

pub fn power_of_ten(n: Size) -> Nat {
  claim result.value() == power(10, n)

  proof ten_is_five_times_two(n)
  power_of_five(n, n)
}

// Returns 5^n 2^shift.
pub fn power_of_five(n: Size, shift: Size) -> Nat {
  claim result.value() == power(5, n) * power(2, shift)

  if n < fives.powers.size { fives.powers[n].shl(shift) } else { Nat.from_u64(5).pow(n).shl(shift) }
}

pub proof fn ten_is_five_times_two(n: Int) {
  decreases n
  claim power(10, n) == power(5, n) * power(2, n)

  if n > 0 { ten_is_five_times_two(n - 1) }
}
