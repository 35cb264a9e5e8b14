// The ways in which a call can be refused, and their messages.
part of fractions

pub data DivisionByZero {}

DivisionByZero is Shown {
  fn text(self) -> Text { "can't divide by zero" }
}

pub data NotAFraction {}

NotAFraction is Shown {
  fn text(self) -> Text { "expected a number such as 7, -3/4 or 1.25" }
}

// The exponent in a text wasn't from -`limit` to `limit`.
pub data ExponentOutOfRange { limit: Int }

ExponentOutOfRange is Shown {
  fn text(self) -> Text {
    "an exponent must be from -{@limit.with_commas()} to {@limit.with_commas()}"
  }
}

pub data LimitBelowOne {}

LimitBelowOne is Shown {
  fn text(self) -> Text { "the limit on a denominator must be at least 1" }
}

// A count of places or of significant digits wasn't from `least` to `most`.
pub data CountOutOfRange { least: Int, most: Int }

CountOutOfRange is Shown {
  fn text(self) -> Text {
    "the count must be from {@least.with_commas()} to {@most.with_commas()}"
  }
}

pub data NotFinite {}

NotFinite is Shown {
  fn text(self) -> Text { "infinity and NaN aren't fractions" }
}

pub data TooLargeForFloat {}

TooLargeForFloat is Shown {
  fn text(self) -> Text { "the number is too large for a 64-bit float" }
}

pub data TooLargeForF32 {}

TooLargeForF32 is Shown {
  fn text(self) -> Text { "the number is too large for a 32-bit float" }
}
