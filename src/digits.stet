// Turns numbers into decimal digits, sixteen numbers at a time.
import cpu/simd512

pub const lanes = 16

// The most numbers in one call.
pub const batch = 256

pub type EightDigits = u32 where it < 100_000_000

// Writes a word for each of the first `count` numbers, and maybe for the rest of their row. Each of
// its bytes is a digit from 0 to 9, and the lowest is the first.
pub simd fn spell(numbers: [EightDigits; batch], count: Size, edit words: [u64]) {
  require count <= batch, count.round_up(lanes) <= words.size

  simd512.enable()
  for at in 0..count by lanes {
    var fours = [u16(0); 2 * lanes], highs = [u16(0); 2 * lanes], lows = [u16(0); 2 * lanes]
    for k in 0..lanes {
      fours[2 * k] = u16(numbers[at + k] / 10_000)
      fours[2 * k + 1] = u16(numbers[at + k] % 10_000)
    }

    for k in 0..2 * lanes { highs[k] = two_digits(fours[k] / 100) }
    for k in 0..2 * lanes { lows[k] = two_digits(fours[k] % 100) }
    edit row = words[at..at + lanes]
    for k in 0..lanes {
      row[k] = u64(highs[2 * k])
        | (u64(lows[2 * k]) << 16)
        | (u64(highs[2 * k + 1]) << 32)
        | (u64(lows[2 * k + 1]) << 48)
    }
  }
}

inline fn two_digits(number: u16) -> u16 { (number / 10) | ((number % 10) << 8) }

test "the digits are the standard library's" (some_numbers: List<EightDigits>) {
  chosen = some_numbers.first_items(batch)
  var numbers = [EightDigits(0); batch], words = [u64(0); batch]
  numbers[..chosen.size].copy_from(chosen)
  spell(numbers, chosen.size, edit words)
  for at, number in chosen {
    expect words[at].le_bytes().map(digit => digit + '0') == number.zero_pad(8).bytes
  }
}
