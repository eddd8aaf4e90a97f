// Corrections by --clock.
import server/scenarios { run_command, write_file }
import ../main { failure, misuse, times_and_sources, with_tool, write_log }

test "a correction is never rounded" with scenarios {
  with_tool(() => {
    write_file("api", "2027-01-06T10:00:00.000000100Z first\n")
    write_file("db", "2027-01-06T10:00:00.000000500Z second\n")
    expect times_and_sources("api db --clock db=-1ns")
      == ["10:00:00.0000001 api:1", "10:00:00.000000499 db:1"]
  })
}

test "a time server's offset is applied to the nanosecond" with scenarios {
  with_tool(() => {
    write_file("api", [4, 5, 6].map(last => "2027-01-06T09:59:59.99998765{last}Z\n").join(""))
    write_file("db", "2027-01-06T10:00:00Z commit\n")
    expect times_and_sources("api db --clock db=-0.000012345s") == [
      "09:59:59.999987654 api:1",
      "09:59:59.999987655 api:2",
      "09:59:59.999987655 db:1",
      "09:59:59.999987656 api:3",
    ]
  })
}

test "fine shifts add up, and a log that they put in order spills nothing" with scenarios {
  with_tool(() => {
    write_file(
      "a",
      [9400, 7900, 7902, 9403].map(last => "2027-01-06T10:00:00.99999{last}Z\n").join(""),
    )
    arguments = "-m 0 a -c a=600ns -c a:2-3=1500ns -c a:3-=-1ns"
    expect times_and_sources(arguments)
      == ["10:00:01 a:1", "10:00:01 a:2", "10:00:01.000000001 a:3", "10:00:01.000000002 a:4"]
    expect run_command(arguments).stderr.ends_with("spilled: 0\n")
  })
}

test "a drift is corrected in steps, whatever the fractions' lengths" with scenarios {
  with_tool(() => {
    seconds = ["00.010174828", "00.0115", "00.012", "00.01400001", "00.9999", "01"]
    write_file("go", seconds.map(at => "2027-01-06T00:00:{at}Z GET /orders 200 ok\n").join(""))
    expect times_and_sources("go -c go:1-=1ms -c go:3-=1ms -c go:5-=1ms -c go:4-5=-3ms") == [
      "00:00:00.011174828 go:1",
      "00:00:00.0125 go:2",
      "00:00:00.01300001 go:4",
      "00:00:00.014 go:3",
      "00:00:00.9999 go:5",
      "00:00:01.003 go:6",
    ]
  })
}

test "a shift of 1y is 365 days, and a range past a log's end does nothing" with scenarios {
  with_tool(() => {
    write_file("a.log", "2027-06-01 00:00:00 a\n")
    expect times_and_sources("a.log -c a.log=1y -c a.log:900-=1h")
      == ["2028-05-31T00:00:00 a.log:1"]
  })
}

test "a heading takes the corrected time of the entry below it" with scenarios {
  with_tool(() => {
    write_file("api", "heading\n2027-01-06T10:00:00Z up\n")
    ran = run_command("api --clock api:2-2=-1s")
    expect ran.stdout.starts_with("2027-01-06T09:59:59.000000000Z\tapi:1\theading\n")
  })
}

test "a correction that can't be applied is refused" with scenarios {
  with_tool(() => {
    write_log("api", [1, 2])
    expect run_command("api --clock db=1s") == misuse("db isn't one of the logs")
    expect run_command("api --clock api:2-=8000y")
      == failure("api:2: the corrected time is outside the years 0000 to 9999")
  })
}

test "one nanosecond can take a time out of range" with scenarios {
  with_tool(() => {
    (stamp, to_the_edge, past_it) = each(
      ("0000-01-01T00:00:00.000000001Z", "-1ns", "-2ns"),
      ("9999-12-31T23:59:59.999999998Z", "1ns", "2ns"),
    )
    write_file("api", "{stamp}\n")
    expect run_command("api --clock api={to_the_edge}").exit_code == 0
    expect run_command("api --clock api={past_it}")
      == failure("api:1: the corrected time is outside the years 0000 to 9999")
  })
}

test "a shift that's finer than a nanosecond is refused" with scenarios {
  with_tool(() => {
    write_file("api", "2027-01-06T10:00:00Z one\n")
    shift = each("0.0000000015s", "0.5ns", "-1.0000000001s")
    expect run_command("api --clock api={shift}")
      == misuse("--clock api={shift}: a shift has to be a whole number of nanoseconds")
  })
}
