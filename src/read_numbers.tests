// Reads the numbers in the command's output, for the tests' readers.

pub fn number(text: Str) -> F64 { text.to_float() else panic("expected a number") }
pub fn whole(text: Str) -> Int { text.to_int() else panic("expected a whole number") }
