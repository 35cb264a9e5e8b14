// Runs two halves of a job side by side, where that's worth it.
import parallel

// Handing a job to another core takes about a microsecond.
pub inline fn both<A: Owned, B: Owned>(
  is_long: Bool,
  first: pure fn() -> A,
  second: pure fn() -> B,
) -> (A, B) {
  if is_long { parallel.both_complete(first, second) } else { (first(), second()) }
}
