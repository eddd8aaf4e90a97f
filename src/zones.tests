import tzdata

fn reader_for(name: Str, first_reading: Reading = :earlier) -> Reader {
  Reader.new(Frozen.of(tzdata.load(name) else panic("it's a zone")), first_reading)
}

// Reads these times of one day in turn, and returns their times of day in UTC.
fn in_utc(name: Str, date: Str, times: Str) -> Text {
  var reader = reader_for(name)
  times.words()
    .list()
    .map(word => {
      local = time.parse("{date}T{word}:00Z") else panic("it's a time")
      (found, _) = reader.read(local.seconds(), 0) else panic("it's in range")
      "{time.format_ms(Moment.epoch() + found.micros * 1us)[11..16]}"
    })
    .join(" ")
}

test in_utc {
  "Europe/Berlin", "2027-03-28", "01:59 02:00 02:59 03:00"       => "00:59 01:00 01:59 01:00"
  "Europe/Berlin", "2026-10-25", "01:59 02:59 02:00 03:00"       => "23:59 00:59 01:00 02:00"
  "Europe/Berlin", "2026-10-25", "03:00 02:59"                   => "02:00 00:59"
  "Europe/Berlin", "2026-10-25", "02:40 02:11"                   => "00:40 00:11"
  "Europe/Berlin", "2026-10-25", "02:40 02:10 02:40"             => "00:40 01:10 01:40"
  "Europe/Berlin", "2026-10-25", "02:40 02:10 02:41"             => "00:40 01:10 00:41"
  "Europe/Berlin", "2026-10-25", "02:59 02:00 00:00 02:01"       => "00:59 01:00 22:00 01:01"
  "Europe/Berlin", "9999-10-31", "02:59 02:00"                   => "00:59 01:00"
  "Europe/Dublin", "2026-10-25", "01:59 01:00"                   => "00:59 01:00"
  "America/Santiago", "2027-04-03", "23:59 23:00"                => "02:59 03:00"
  "Australia/Lord_Howe", "2027-04-04", "01:50 01:36 01:50 01:35" => "14:50 14:36 14:50 15:05"
  "Pacific/Apia", "2011-12-30", "00:00 23:59"                    => "10:00 09:59"
}

test "a tie between two readings is judged to the nanosecond" {
  half_past_two = 1_792_895_400
  (fraction, reading) = each((4, Reading.earlier), (5, Reading.later), (6, Reading.later))
  var reader = reader_for("Europe/Berlin")
  _ = reader.read(half_past_two, fraction)
  expect reader.read(half_past_two - 1800, 5)?.1.reading == reading
}

// What the library says of a time, with no stretch. A skipped one takes the offset from before.
fn readings(rules: Zone, local: Int) -> (Int, Int) {
  shown = Moment.from_seconds(local)
  match rules.to_moment(LocalTime { date: time.date(shown), time: time.time_of_day(shown) }) {
    :unique(only) | :skipped(_, only) => (only.seconds(), only.seconds())
    :ambiguous(first, second) => (first.seconds(), second.seconds())
  }
}

// Calls `check` with each change of each zone's clocks, up to 2040.
fn for_each_change(check: fn(Frozen<Zone>, Int)) {
  for name in tzdata.names() {
    rules = Frozen.of(tzdata.load(name) else panic("it's listed"))
    var searched = Moment.from_seconds(instant.first_micros / 1_000_000)
    while rules.next_change(searched) is some(change) and time.date(change).year <= 2040 {
      check(rules, change.seconds())
      searched = change
    }
  }
}

fn ahead_at(rules: Zone, seconds: Int) -> Int {
  rules.offset_at(Moment.from_seconds(seconds)).seconds
}

test "around every change of every zone, a stretch is read alike from end to end" {
  for_each_change((rules, change) => {
    for ahead in [ahead_at(rules.value, change - 1), ahead_at(rules.value, change)] {
      expect ahead.abs() < day
      for local in [change + ahead - 1, change + ahead] {
        stretch = stretch_at(rules.value, local)
        expect stretch.from <= local < stretch.to
        for other in [stretch.from, stretch.to - 1] {
          earlier = other - stretch.ahead
          expect readings(rules.value, other) == (earlier, earlier + stretch.repeat)
        }
      }
    }
  })
}

test "a log in true order gets its true times across every change of every zone" {
  for_each_change((rules, change) => {
    repeat = ahead_at(rules.value, change - 1) - ahead_at(rules.value, change)

    // The log starts before the repeated times, and is never silent for half of them.
    step = if repeat > 0 { ((repeat - 1) / 2).clamp(1, 599) } else { 599 }
    var reader = Reader.new(rules, :earlier), seconds = change - repeat.abs() - 600
    while seconds < change + repeat.abs() + 600 {
      found = reader.read(seconds + ahead_at(rules.value, seconds), 0)
      expect found?.0 == Instant.of(seconds, 0)
      seconds += step
    }
  })
}

// The clocks go back by `back` seconds at about noon, or forward if that's negative.
type Back = Int where -200 <= it <= 200
type Near = Int where -300 <= it <= 300
type Second = Int where 0 <= it < 60

test "a choice that's said to hold all minute gives the rest of it the same offset" (
  back: Back,
  late: Second,
  near: Near,
  is_later: Bool,
) {
  noon = day / 2
  offsets = [0, -back].map(seconds => zone.Offset { seconds, name: "odd" })
  rules = Zone.from_changes(offsets[0], [(Moment.from_seconds(noon + late), offsets[1])])
  var reader = Reader.new(Frozen.of(rules), if is_later { :later } else { :earlier })
  local = noon + near
  (found, choice) = reader.read(local, 0) else panic("it's in range")
  if not choice.holds_all_minute { return }
  for (second, fraction) in [(0, 0), (59, 999_999_999), (0, 0)] {
    other = local - local % 60 + second
    expect reader.read(other, fraction)?.0
      == Instant.of(found.micros / 1_000_000 + other - local, fraction)
  }
}
