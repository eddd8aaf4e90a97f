fn nanos_in(text: Str) -> Text {
  shift = parse(text) catch e { return e.name }
  "{shift.micros * 1000 + shift.nanos}"
}

test nanos_in {
  "0"                         => "0"
  "-0"                        => "0"
  "-0.000012345s"             => "-12345"
  "+.5µs"                     => "500"
  "5.s"                       => "5000000000"
  "1.5h30.5m1ns"              => "7230000000001"
  "2 days 1 usec 1 ns"        => "172800000001001"
  "-P1W1DT1H1M0.000000001S"   => "-694860000000001"
  "P1DT"                      => "86400000000000"
  "0.00000000005m"            => "3"
  "0.0000000000000000625y"    => "too_fine"
  "0.0000000000000625y"       => "1971"
  "0.0000000005s0.5ns"        => "1"
  "-36500y1ns"                => "-1151064000000000000001"
  "9223372036854775809ns"     => "9223372036854775809"
  "0.0000000015s"             => "too_fine"
  "0.3333333333333333333333h" => "too_fine"
  "40000y"                    => "malformed"
  "1ns1us"                    => "malformed"
  "5"                         => "malformed"
  ""                          => "malformed"
}

table Unit | spellings: Str              | nanos: Int {
  year     | "y"                         | 365 * 86_400_000_000_000
  week     | "w week weeks"              | 7 * 86_400_000_000_000
  day      | "d day days"                | 86_400_000_000_000
  hour     | "h hr hrs hour hours"       | 3_600_000_000_000
  minute   | "m min mins minute minutes" | 60_000_000_000
  second   | "s sec secs second seconds" | 1_000_000_000
  milli    | "ms msec"                   | 1_000_000
  micro    | "us usec µs μs"             | 1000
  nano     | "ns"                        | 1
}

test "each unit has its length, however it's spelled" {
  unit = each(Unit.all)
  for name in unit.spellings.words() {
    expect nanos_in("3 {name}") == "{3 * unit.nanos}"
    expect nanos_in("-3{name}") == "{-3 * unit.nanos}"
  }
}
