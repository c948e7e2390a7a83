// Postal codes, and the prefixes that match them. Digits are kept as a number and a length, so the
// prefix 042 is the number 42 with a length of 3.

pub const code_length = 5
pub const code_count = 100_000

type Length = Int where 0 <= it <= code_length

table ten_to_the(length: Length) -> Int {
  0 => 1
  1 => 10
  2 => 100
  3 => 1_000
  4 => 10_000
  5 => 100_000
}

pub type Code = Int where 0 <= it < code_count

pub spec fn is_digits(text: [u8]) -> Bool {
  every c in text { '0' <= c <= '9' }
}

pub fn parse_code(text: Str) -> Code? {
  claim (result is not none) == (text.size == 5 and is_digits(text))
  claim if result is some(code) { code == value_of_digits(text, 10) }

  if text.size != code_length { return none }
  Code.of(try parse_digits(text))
}

// Unlike the prelude's, this accepts the empty prefix.
fn parse_digits(text: Str) -> Int? {
  if text.is_empty() { 0 } else { Int.of(try text.parse_digits(10)) }
}

// The prefixes from `first` to `last`, which all have the same length. It's written as `100-149`,
// or as `104` if there's just one. The default prefix has no digits, and is written as nothing.
pub data PrefixRange { length: Length, first: Int, last: Int }
  where 0 <= first <= last < ten_to_the(length)

// What matching means for a code as it's typed: it begins with one of the range's prefixes.
pub spec fn PrefixRange.begins(self, typed: [u8]) -> Bool {
  @length <= typed.size and @first <= value_of_digits(typed[..@length], 10) <= @last
}

pub fn PrefixRange.matches(self, code: Code) -> Bool {
  // The default matches every code, and a prefix of full length only the code that it spells.
  claim if @length == 0 { result }
  claim if @length == code_length { result == (@first <= code <= @last) }

  @first <= code / ten_to_the(code_length - @length) <= @last
}

// The other claims about routing all speak of `matches`, so this ties its division to the digits.
pub proof fn matches_what_it_begins(range: PrefixRange, typed: Str, code: Code) {
  require typed.size == 5, is_digits(typed), code == value_of_digits(typed, 10)
  claim range.matches(code) == range.begins(typed)
}

// Returns the first and the last code that the range matches.
pub fn PrefixRange.codes(self) -> (Int, Int) {
  claim every code: Code { @matches(code) == (result.0 <= code <= result.1) }

  width = ten_to_the(code_length - @length)
  (@first * width, (@last + 1) * width - 1)
}

// Returns the lowest code that both ranges match with prefixes of the same length.
pub fn PrefixRange.tie_with(self, other: PrefixRange) -> Code? {
  claim if result is some(code) {
    @length == other.length and @matches(code) and other.matches(code)
  }

  claim every code: Code {
    if @length == other.length and @matches(code) and other.matches(code) {
      result is some(lowest) and lowest <= code
    }
  }

  if @length != other.length or @last < other.first or other.last < @first { return none }
  max(@first, other.first) * ten_to_the(code_length - @length)
}

fn digits(number: Int, length: Length) -> Text {
  if length == 0 { "" } else { number.zero_pad(length) }
}

pub fn code_text(code: Code) -> Text { digits(code, code_length) }
pub fn PrefixRange.first_text(self) -> Text { digits(@first, @length) }
pub fn PrefixRange.last_text(self) -> Text { digits(@last, @length) }

pub PrefixRange is Shown {
  fn text(self) -> Text {
    if @first == @last { @first_text() } else { "{@first_text()}-{@last_text()}" }
  }
}

pub PrefixRange is FromText {
  misfit = "must be up to 5 digits, or a rising range of one length, such as 100-149"

  fn read(text: Str) -> PrefixRange? {
    spec start = text.cut('-').0
    spec rest = text.cut('-').1
    spec finish = rest else start
    claim (result is not none)
      == (start.size == finish.size <= 5
        and (rest is none or start.size > 0)
        and is_digits(start)
        and is_digits(finish)
        and value_of_digits(start, 10) <= value_of_digits(finish, 10))
    claim if result is some(range) {
      range.length == start.size
        and range.first == value_of_digits(start, 10)
        and range.last == value_of_digits(finish, 10)
    }

    (from, to) = text.cut('-')
    if to is some(end) and (end.size != from.size or end.is_empty()) { return none }
    length = try Length.of(from.size)
    (first, last) = (try parse_digits(from), try parse_digits(to else from))
    if not (0 <= first <= last < ten_to_the(length)) { return none }
    PrefixRange { length, first, last }
  }
}

// A range is stored as its text, so it has to come back the same.
pub proof fn reads_back(range: PrefixRange) {
  claim PrefixRange.read(range.text()) == range

  number_reads_back(range.first, range.length)
  number_reads_back(range.last, range.length)
}
