test "every leap can be undone, and keeps its ratios in order" {
  for index, leap in leaps {
    expect (Int(leap.aa) * leap.bb - Int(leap.ab) * leap.ba).abs() == 1
    if index < 2 * scale {
      expect leap.suits(index - scale) and leap.suits(index + 1 - scale)
    }
  }
}

test "only a small ratio has no leap" {
  for index, leap in leaps { expect leap.ab != 0 or (index - scale).abs() < scale / 32 }
}
