// Reads a report's times. It uses no floats, which would round 0.5005 s down.
import decimal
import json
import ./input { Milliseconds }

pub type Problem = not_seconds | too_long

// `text` is a JSON number with no leading minus. Half a millisecond is rounded up.
pub fn to_ms(text: Str) -> Milliseconds {
  if text.starts_with("-") or json.Number.of(text) is none { fail Problem.not_seconds }

  written = decimal.split(text) else panic("a JSON number is a decimal")
  (digits, scale) = written.significant()

  // How many digits the time has in whole tenths of a millisecond. No later digit affects rounding.
  size = digits.size + scale + 4
  if digits.is_empty() or size <= 0 { return 0 }
  if size > 18 { fail Problem.too_long }  // It's past the limit, and may not fit in an Int.

  tenths = digits.first_bytes(size).pad_end(size, '0').to_int() else panic("18 digits fit")
  Milliseconds.of((tenths + 5) / 10) else fail Problem.too_long
}
