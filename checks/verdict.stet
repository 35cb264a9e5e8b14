// How the programs in this folder report what they find.

pub data Wrong { what: Text }

pub fn check(what: Str, holds: Bool) {
  if not holds { fail Wrong { what } }
  Console.print("ok: {what}")
}
