fn mistake(pattern: Str) -> Mistake? {
  _ = parse(pattern) catch e { return e }
  none
}

test mistake {
  "%b %d %H:%M:%S"            => none
  "%a%a %S%M%H%d%m%Y %?%?%%Y" => none
  "%b %d %H:%M:%S %z"         => :unknown_percent
  "%b %e %H:%M:%S"            => :unknown_percent
  "%b %d %H:%M:%S%"           => :unknown_percent
  "%b %d %H:%M:%S%é"          => :unknown_percent
  "%b %d %H:%M:%%S"           => :wrong_fields
  "%b %m %d %H:%M:%S"         => :wrong_fields
  "%%"                        => :wrong_fields
}

test "a pattern needs each field just once, but may leave out the year" {
  field = each("%Y", "%m", "%d", "%H", "%M", "%S")
  whole = "%Y-%m-%d %H:%M:%S"
  expect mistake("{whole} {field}") == :wrong_fields
  expect (mistake(whole.replace(field, "")) is none) == (field == "%Y")
}
