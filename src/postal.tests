fn range(text: Str) -> PrefixRange { PrefixRange.read(text) else panic("it's a range") }

test "a code is exactly five digits" {
  expect parse_code("00042") == 42 and parse_code("99999") == 99_999
  expect code_text(42) == "00042"
  expect parse_code(each("", "1234", "123456", "1234a", "+1234", "-1234", " 1234", "1_234", "١٢3"))
    is none
}

test "a range keeps its leading zeros" {
  expect range("") == PrefixRange { length: 0, first: 0, last: 0 }
  expect range("00") == PrefixRange { length: 2, first: 0, last: 0 }
  expect range("007-120") == PrefixRange { length: 3, first: 7, last: 120 }
  expect "{range("007-120")} {range("07-07")} <{range("")}>" == "007-120 07 <>"
}

test "a range rises, and its ends are digits of one length" {
  text = each(
    "123456",
    "1a",
    "+1",
    " 1",
    "-",
    "-1",
    "1-",
    "2-1",
    "1-10",
    "10-9",
    "1-2-3",
    "123456-234567",
  )
  expect PrefixRange.read(text) is none
}

test "a range reads back as it was written" (written: PrefixRange) {
  expect PrefixRange.read("{written}") == written
}

test "every code matches each of its own prefixes, and neither of their neighbors" {
  set_time_limit(120s)
  for code in 0..code_count {
    text = code.zero_pad(5)
    for length in 0..=5 {
      own = range(text[..length])
      expect "{own}" == text[..length] and own.matches(code)
      for other in [own.first - 1, own.first + 1] {
        if 0 <= other < 10.pow(length) { expect not range(other.zero_pad(length)).matches(code) }
      }
    }
  }
}

test "a range matches the codes whose first digits sort between its ends" (
  it: PrefixRange,
  code: Code,
) {
  start = code_text(code)[..it.length]
  expect it.matches(code) == (it.first_text() <= start <= it.last_text())
}

test "ranges tie only if they have the same length and a prefix in common" {
  expect range("100-149").tie_with(range("149-200")) == 14_900
  expect range("").tie_with(range("")) == 0
  expect range("100-149").tie_with(range(each("150-200", "099", "10", "1000", ""))) is none
}
