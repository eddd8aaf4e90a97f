// The years of timestamps that have none.
import server/scenarios { CommandResult, run_command, write_file }
import ../main { misuse, times_and_sources, with_tool }

test "a log with no year covers twelve months, from the one before its first" with scenarios {
  with_tool(() => {
    write_file(
      "a",
      """
        -- logs begin --
        Jan  1 00:00:01 first
        Dec 31 23:59:59 late
        Feb 29 10:00:00 leap day
        Feb 30 10:00:00 no such day
        Nov 30 23:59:60 the last month
        Dec  1 00:00:00 the first month

        """,
    )
    write_file(
      "b",
      """
        Jun 15 12:00:00 first
        May  1 00:00:00 the first month
        Feb 29 10:00:00 not in 2029
        [Apr 30 12:00:00] the last month
        Jun 15 12:00:01 +0100 is no zone here

        """,
    )
    expected = """
      2027-12-01T00:00:00.000000000Z\ta:7\tDec  1 00:00:00 the first month
      2027-12-31T23:59:59.000000000Z\ta:3\tDec 31 23:59:59 late
      2028-01-01T00:00:01.000000000Z\ta:1\t-- logs begin --
      2028-01-01T00:00:01.000000000Z\ta:2\tJan  1 00:00:01 first
      2028-02-29T10:00:00.000000000Z\ta:4\tFeb 29 10:00:00 leap day
      Feb 30 10:00:00 no such day
      2028-05-01T00:00:00.000000000Z\tb:2\tMay  1 00:00:00 the first month
      Feb 29 10:00:00 not in 2029
      2028-06-15T12:00:00.000000000Z\tb:1\tJun 15 12:00:00 first
      2028-06-15T12:00:01.000000000Z\tb:5\tJun 15 12:00:01 +0100 is no zone here
      2028-11-30T23:59:59.999999999Z\ta:6\tNov 30 23:59:60 the last month
      2029-04-30T12:00:00.000000000Z\tb:4\t[Apr 30 12:00:00] the last month

      """
    options = "--format a=syslog --year a=2028 --format b=syslog --year b=2028"
    expect run_command("-q --jump 1000d a b {options}") == CommandResult { stdout: expected }
  })
}

test "a correction never changes which year is chosen" with scenarios {
  with_tool(() => {
    write_file("a", "Jan 31 23:00:00 a\nDec 31 12:00:00 b\n")
    expect times_and_sources("a --format a=syslog --year a=2027 --clock a=2h")
      == ["2026-12-31T14:00:00 a:2", "2027-02-01T01:00:00 a:1"]
  })
}

test "a month outside the years 0000 to 9999 begins no entry" with scenarios {
  with_tool(() => {
    write_file("a", "Jan  1 00:00:00\nDec 31 23:59:59\n")
    write_file("b", "Dec 31 23:59:59\nJan  1 00:00:00\n")
    expect times_and_sources("a b --format a=syslog --year a=0000 --format b=syslog --year b=9999")
      == [
        "0000-01-01T00:00:00 a:1",
        "Dec 31 23:59:59",
        "9999-12-31T23:59:59 b:1",
        "Jan  1 00:00:00",
      ]
  })
}

test "--year is four digits, for just the formats that have none" with scenarios {
  with_tool(() => {
    write_file("a", each("Jan  6 10:00:00 web1 x\n", ""))
    for format in ["syslog", "%m%d%H%M%S"] {
      expect run_command("a --format a={format}")
        == misuse("a: its format has no year, so it needs a --year")
    }

    for format in ["iso", "unix", "apache", "%Y%m%d%H%M%S"] {
      expect run_command("a --year a=2027 --format a={format}")
        == misuse("--year a=2027: the log's format has its own year")
    }

    for year in ["", "27", "027", "02027", "+202", "-202", "2_27", "202x"] {
      expect run_command("a --format a=syslog --year a={year}")
        == misuse("--year a={year}: expected four digits")
    }
  })
}
