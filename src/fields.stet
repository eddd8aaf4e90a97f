// Reads the parts of a timestamp that several formats have in common.
import time
import ./instant { Fraction }

// Reads Jan to Dec as 1 to 12.
pub fn month_named(text: [u8]) -> Int? {
  1 + try time.month_names.find_where(name => name.bytes[..3] == text)
}

pub fn minute_start(date: time.Date, hour: Int, minute: Int) -> Int? {
  if hour > 23 or minute > 59 { return none }
  date.day_number() * 86_400 + hour * 3600 + minute * 60
}

// Splits two digits of seconds, and any fraction, from the text after them.
pub inline fn split_seconds(text: [u8]) -> (Int, Fraction, [u8])? {
  second = try two_digits(text, 0)
  if second > 60 { return none }
  (fraction, rest) = split_fraction(text[2..])

  // A leap second counts as its minute's last instant, so that a log stays in order across it.
  if second == 60 { (59, 999_999_999, rest) } else { (second, fraction, rest) }
}

// Splits a fraction such as .123 or ,123 from the text after it. Digits past the ninth are dropped.
pub fn split_fraction(text: [u8]) -> (Fraction, [u8]) {
  if text.size < 2 or text[0] is not '.' | ',' or not text[1].is_digit() { return (0, text) }
  var fraction = 0, end = 1
  while end < text.size and text[end].is_digit() {
    if end <= place_values.size { fraction += Int(text[end] - '0') * place_values[end - 1] }
    end += 1
  }

  (fraction, text[end..])
}

pub const place_values = [100_000_000, 10_000_000, 1_000_000, 100_000, 10_000, 1000, 100, 10, 1]

pub fn two_digits(text: [u8], at: Size) -> Int? {
  [tens, ones] = text.slice(at, at + 2) else return none
  if tens.is_digit() and ones.is_digit() { Int(tens - '0') * 10 + Int(ones - '0') } else { none }
}
