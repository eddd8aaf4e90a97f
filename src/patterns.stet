// A --format that has a % in it, such as %b %d %H:%M:%S.
import ./fields { two_digits }
import ./instant { Fraction }

const weekdays: [Str; 7] = ["Mon", "Tue", "Wed", "Thu", "Fri", "Sat", "Sun"]

type Token =
  | year
  | month
  | month_name
  | day
  | weekday
  | hour
  | minute
  | second
  | any_byte
  | byte(u8)

pub type Pattern { tokens: List<Token> }

pub table Mistake | message: Str {
  unknown_percent | "a % has to be followed by one of Y m b d a H M S ? %"
  wrong_fields    | "a pattern needs one month, day, hour, minute and second, and at most one year"
}

pub fn parse(text: Str) -> Pattern {
  var tokens = List<Token>(), at = 0
  while at < text.size {
    if text[at] == '%' {
      letter = text.get(at + 1) else fail Mistake.unknown_percent
      tokens.push(token_for(letter) else fail Mistake.unknown_percent)
      at += 2
    } else {
      tokens.push(:byte(text[at]))
      at += 1
    }
  }

  needed: [Token; 4] = [:day, :hour, :minute, :second]
  has_fields = needed.all(field => tokens.count(token => token == field) == 1)
    and tokens.count(token => token is :month | :month_name) == 1
    and tokens.count(token => token is :year) <= 1
  if not has_fields { fail Mistake.wrong_fields }
  Pattern { tokens }
}

table token_for(letter: u8) -> Token? {
  'Y'  => :year
  'm'  => :month
  'b'  => :month_name
  'd'  => :day
  'a'  => :weekday
  'H'  => :hour
  'M'  => :minute
  'S'  => :second
  '?'  => :any_byte
  '%'  => :byte('%')
  else => none
}

pub fn Pattern.has_year(self) -> Bool { @tokens.has(:year) }

pub fn Pattern.begins_with_bracket(self) -> Bool { @tokens[0] is :byte('[') }

// Returns the place of the first byte that isn't a %?, and the range that it's always in.
pub fn Pattern.telltale(self) -> (Size, u8, u8) {
  for at, token in @tokens {
    match token {
      :any_byte => {}
      :year | :month | :hour | :minute | :second => return (at, '0', '9')
      :day => return (at, ' ', '9')
      :month_name => return (at, 'A', 'S')
      :weekday => return (at, 'F', 'W')
      :byte(byte) => return (at, byte, byte)
    }
  }

  panic("a pattern has fields")
}

// The numbers in a timestamp, which may not make a possible time.
pub data Match {
  year: Int? = none,
  month: Int = 0,
  day: Int = 0,
  hour: Int = 0,
  minute: Int = 0,
  second: Int = 0,
  fraction: Fraction = 0,
}

// Matches the start of `text`, which is the rest of a line.
pub fn Pattern.read(self, text: [u8]) -> Match? {
  @walk(text, (_, _, _) => {})
}

// Where some parts of a timestamp are. `wild` has a bit for each %? among the first 64 bytes.
pub data Places {
  seconds_at: Size = 0,
  seconds_end: Size = 0,
  day_end: Size = 0,
  end: Size = 0,
  wild: u64 = 0,
}

// `text` has to match from `start` on.
pub fn Pattern.places(self, text: [u8], start: Size) -> Places {
  var places = Places {}
  found = @walk(text[start..], (token, from, to) => {
    places.end = start + to
    if token is :second {
      (places.seconds_at, places.seconds_end) = (start + from, start + to)
    }

    if token is :day { places.day_end = start + to }
    if token is :any_byte and start + from < 64 { places.wild |= u64(1) << (start + from) }
  })

  if found is none { panic("the text matches") }
  places
}

// Tells `visit` where each token starts and ends.
inline fn Pattern.walk(self, text: [u8], visit: fn(Token, Size, Size)) -> Match? {
  var found = Match {}, at: Size = 0
  for token in @tokens {
    from = at
    match token {
      :year => (found.year, at) = (try (try text.slice(at, at + 4)).parse_digits(10), at + 4)
      :month => (found.month, at) = (try two_digits(text, at), at + 2)
      :month_name =>
        (found.month, at) = (try fields.month_named(try text.slice(at, at + 3)), at + 3)
      :day => (found.day, at) = try read_day(text, at)
      :weekday => if starts_with_weekday(text[at..]) { at += 3 } else { return none }
      :hour => (found.hour, at) = (try two_digits(text, at), at + 2)
      :minute => (found.minute, at) = (try two_digits(text, at), at + 2)
      :second => {
        (second, fraction, rest) = try fields.split_seconds(text[at..])
        (found.second, found.fraction, at) = (second, fraction, text.size - rest.size)
      }
      :any_byte => if (try text.get(at)) == '\n' { return none } else { at += 1 }
      :byte(byte) => if text.get(at) == byte { at += 1 } else { return none }
    }

    visit(token, from, at)
  }

  found
}

fn starts_with_weekday(text: [u8]) -> Bool { weekdays.any(name => text.starts_with(name)) }

// Returns the day, and where it ends.
fn read_day(text: [u8], at: Size) -> (Int, Size)? {
  if two_digits(text, at) is some(day) { return (day, at + 2) }
  digit_at = at + Int(text.get(at) == ' ')
  (try (try text.get(digit_at)).to_digit(10), digit_at + 1)
}
