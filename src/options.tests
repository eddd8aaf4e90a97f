const names: List<Text> = ["api", "host=a:1-2"]

test "the forms of --clock" {
  expect parse_clock("api=-1.5s", names) == (0, Correction { shift: -1500ms })
  expect parse_clock("api:7-=+1h", names)
    == (0, Correction { lines: Lines { first: 7 }, shift: 1h })
  expect parse_clock("host=a:1-2=1h30m", names) == (1, Correction { shift: 90m })
  expect parse_clock("host=a:1-2:3-4=1s", names).1.lines == Lines { first: 3, last: 4 }
}

test "a --clock that can't be applied is refused" {
  argument =
    each("api", "api=", "api=5", "db=1s", "api:7=1s", "api:0-=1s", "api:9-8=1s", "db:1-=1s")
  expect parse_clock(argument, names) fails Misuse { .. }
}

test "a log's name and its value may both have = in them" {
  expect split_at_log("--after", "a=b=ts=", ["a", "a=b"]) == (1, "ts=")
  expect split_at_log("--after", "db=ts=", names) fails Misuse { .. }
}
