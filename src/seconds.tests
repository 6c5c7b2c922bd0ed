test "a time is rounded exactly to the nearest millisecond, halves up" {
  expect to_ms("12") == 12_000 and to_ms("0.25") == 250
  expect to_ms("0.5005") == 501 and to_ms("0.50049999999999999999999999") == 500
  expect to_ms("0.0005") == 1 and to_ms("0.9995") == 1000
  expect to_ms("2E-2") == 20 and to_ms("1.5e+0003") == 1_500_000
  expect to_ms(each("0", "0.00049", "5.8e-05", "0e99999999999999999999", "1e-99999999999999999999"))
    == 0
}

test "a count of microseconds is rounded alike however it's written" (count: u32) {
  micros = Int(count)
  expected = (micros + 500) / 1000
  expect to_ms("{micros}e-6") == expected
  expect to_ms("{micros / 1_000_000}.{(micros % 1_000_000).zero_pad(6)}") == expected
  expect to_ms("0.{micros.zero_pad(30)}E24") == expected
}

test "a time is written like a JSON number with no minus" {
  text = each("", "1,5", "-1", "-0", "+1", ".5", "1.", "01", " 1", "1 ", "1e", "1s", "NaN", "inf")
  expect to_ms(text) fails :not_seconds
}

test "a time may be up to 2^53 - 1 ms" {
  expect to_ms("9007199254740.9914") == (1 << 53) - 1
  text = each("9007199254740.9915", "99999999999999.9999", "1e15", "1e99999999999999999999")
  expect to_ms(text) fails :too_long
}
