// Zones that a timestamp gives, and local times in a log's --zone.
import random
import time
import tzdata
import server/scenarios { CommandResult, run_command, write_file }
import ../main { BlockBits, misuse, times_and_sources, with_drawn_grain, with_tool }

test "a PostgreSQL log's short zone is read" with scenarios {
  with_tool(() => {
    write_file(
      "pg",
      """
        2027-01-06 13:00:00.123 +03 [1234] LOG:  checkpoint starting
        2027-01-06 13:00:02.123 +03 [1234] LOG:  checkpoint complete

        """,
    )
    write_file("api", "2027-01-06T10:00:01Z request\n")
    expect times_and_sources("pg api")
      == ["10:00:00.123 pg:1", "10:00:01 api:1", "10:00:02.123 pg:2"]
  })
}

test "short zones are read only in a log whose first timestamp has one" with scenarios {
  with_tool(() => {
    write_file(
      "pg",
      """
        time,user,message
        2027-01-06 07:00:00.500 -03,ann,connected
        2027-01-06 08:00:02.500 -02,ann,new zone
        2027-01-06 15:30:04.500 +0530,ann,full zone
        2027-01-06 10:00:06.500 -15 is too far
        2027-01-06 10:00:07.500 -12.5 has a point
        2027-01-07 00:00:08.500 +14

        """,
    )
    write_file(
      "shop",
      """
        2027-01-06 10:00:01 opened
        2027-01-06 10:00:03 -12 items
        2027-01-06 10:00:05 +03 items

        """,
    )
    expect times_and_sources("pg shop") == [
      "10:00:00.5 pg:1",
      "10:00:00.5 pg:2",
      "10:00:01 shop:1",
      "10:00:02.5 pg:3",
      "10:00:03 shop:2",
      "10:00:04.5 pg:4",
      "10:00:05 shop:3",
      "10:00:06.5 pg:5",
      "10:00:07.5 pg:6",
      "10:00:08.5 pg:7",
    ]
  })
}

test "an access log's zone counts if it's on a quarter hour and within 14 hours" with scenarios {
  with_tool(() => {
    write_file(
      "web",
      """
        ::1 - - [06/Jan/2027:23:00:03 +1300] "GET /auckland"
        ::1 - - [06/Jan/2027:15:45:02 +0545] "GET /kathmandu"
        ::1 - - [07/Jan/2027:00:00:01 +1400] "GET /kiritimati"
        ::1 - - [06/Jan/2027:10:00:04 +1500] "GET /no-such-zone"
        ::1 - - [06/Jan/2027:10:00:00 +0510] "GET /nor-this"

        """,
    )
    expect times_and_sources("web --format web=apache --after web=[")
      == ["10:00:00 web:5", "10:00:01 web:3", "10:00:02 web:2", "10:00:03 web:1", "10:00:04 web:4"]
  })
}

test "a repeated time takes the reading that's nearer to the last one" with scenarios {
  with_tool(() => {
    write_file(
      "pg",
      """
        2026-10-25 02:59:57 CEST one
        2026-10-25 02:59:59 CEST two
        2026-10-25 02:00:01 CET four
        2026-10-25 02:59:59.5 CEST three, late
        2026-10-25 02:00:03 CET five
        2026-10-25 02:00:04 CET six

        """,
    )
    write_file("api", "2026-10-25T00:59:58Z before\n2026-10-25T01:00:02Z after\n")
    expected = """
      2026-10-25T00:59:57.000000000Z\tpg:1\t2026-10-25 02:59:57 CEST one
      2026-10-25T00:59:58.000000000Z\tapi:1\t2026-10-25T00:59:58Z before
      2026-10-25T00:59:59.000000000Z\tpg:2\t2026-10-25 02:59:59 CEST two
      2026-10-25T00:59:59.500000000Z\tpg:4\t2026-10-25 02:59:59.5 CEST three, late
      2026-10-25T01:00:01.000000000Z\tpg:3\t2026-10-25 02:00:01 CET four
      2026-10-25T01:00:02.000000000Z\tapi:2\t2026-10-25T01:00:02Z after
      2026-10-25T01:00:03.000000000Z\tpg:5\t2026-10-25 02:00:03 CET five
      2026-10-25T01:00:04.000000000Z\tpg:6\t2026-10-25 02:00:04 CET six

      """
    arguments = "-q pg --zone pg=Europe/Berlin api"
    expect run_command(arguments) == CommandResult { stdout: expected }
  })
}

test "a repeated time's tie takes the later reading, whatever other times and corrections do"
    with scenarios {
  with_tool(() => {
    write_file(
      "cron",
      """
        Oct 25 01:30:00 a
        Oct 25 02:00:00 b
        Oct 25 02:30:00 c
        Oct 25 02:00:00 d
        Oct 25 00:10:00 very late
        Oct 25 02:10:00 e
        Oct 25 02:40:00 f
        Oct 25 03:00:00 g

        """,
    )
    expected = """
      2026-10-24T22:10:00.000000000Z\tcron:5\tOct 25 00:10:00 very late
      2026-10-24T23:00:00.000000000Z\tcron:4\tOct 25 02:00:00 d
      2026-10-24T23:30:00.000000000Z\tcron:1\tOct 25 01:30:00 a
      2026-10-25T00:00:00.000000000Z\tcron:2\tOct 25 02:00:00 b
      2026-10-25T00:30:00.000000000Z\tcron:3\tOct 25 02:30:00 c
      2026-10-25T01:10:00.000000000Z\tcron:6\tOct 25 02:10:00 e
      2026-10-25T01:40:00.000000000Z\tcron:7\tOct 25 02:40:00 f
      2026-10-25T02:00:00.000000000Z\tcron:8\tOct 25 03:00:00 g

      """
    options = "--format cron=syslog --year cron=2026 --zone cron=Europe/Berlin --clock cron:4-4=-2h"
    expect run_command("-q --jump 1000d cron {options}") == CommandResult { stdout: expected }
  })
}

test "a skipped time takes the old offset, and a time's own zone comes first" with scenarios {
  with_tool(() => {
    write_file(
      "app",
      """
        2027-03-28 01:59:59 winter
        2027-03-28 03:00:01 summer
        2027-03-28 02:00:02 skipped
        2027-03-28T01:00:03Z its own zone
        2027-03-27T20:00:04-05:00 its own offset
        2027-03-28 03:00:05 UTC is only a name

        """,
    )
    write_file("unix", "1806195600 unaffected\n")
    expected = """
      2027-03-28T00:59:59.000000000Z\tapp:1\t2027-03-28 01:59:59 winter
      2027-03-28T01:00:00.000000000Z\tunix:1\t1806195600 unaffected
      2027-03-28T01:00:01.000000000Z\tapp:2\t2027-03-28 03:00:01 summer
      2027-03-28T01:00:02.000000000Z\tapp:3\t2027-03-28 02:00:02 skipped
      2027-03-28T01:00:03.000000000Z\tapp:4\t2027-03-28T01:00:03Z its own zone
      2027-03-28T01:00:04.000000000Z\tapp:5\t2027-03-27T20:00:04-05:00 its own offset
      2027-03-28T01:00:05.000000000Z\tapp:6\t2027-03-28 03:00:05 UTC is only a name

      """
    arguments = "-q app --zone app=Europe/Berlin unix --format unix=unix --zone unix=Europe/Berlin"
    expect run_command(arguments) == CommandResult { stdout: expected }
  })
}

// Liberia's clocks went from midnight to 00:44:30.
test "the clocks may change in the middle of a minute" with scenarios {
  with_tool(() => {
    write_file("a", [30, 29, 31].map(second => "1972-01-07 00:44:{second} x\n").join(""))
    expect times_and_sources("a --jump 1h --zone a=Africa/Monrovia")
      == ["1972-01-07T00:44:30 a:1", "1972-01-07T00:44:31 a:3", "1972-01-07T01:28:59 a:2"]
  })
}

// This knows the true times, and nothing of how years and readings are chosen.
test "a log in true order gets its true times, and spills nothing" (seed: u16, bits: BlockBits)
    with scenarios {
  with_drawn_grain(seed, bits, () => {
    var rng = random.new(seed)
    name =
      ["Europe/Berlin", "America/Havana", "Australia/Lord_Howe", "Antarctica/Troll"][rng.below(4)]
    rules = tzdata.load(name) else panic("it's a zone")
    new_year = rules.start_of_day(time.Date { year: 2027 + rng.below(20), month: 1, day: 1 })
    first_change = rules.next_change(new_year) else panic("its clocks change")
    second_change = rules.next_change(first_change) else panic("they change back")
    event = [new_year, first_change, second_change][rng.below(3)]

    var moment = event - 2h - rng.below(600) * 1s - 1s, text = "", expected = ""
    year = rules.to_local(moment).date.year
    for line in 1..250 {
      entry = rules.format("%b %e %H:%M:%S.%3f web1\n", moment)
      text.add(entry)
      expected.add("{time.format_ms(moment)[..23]}000000Z\ta:{line}\t{entry}")
      moment += rng.below([1, 20_000, 20_000, 600_000][rng.below(4)]) * 1ms
    }

    write_file("a", text)
    ran = run_command("a -m 0 --jump 10m --format a=syslog --year a={year} --zone a={name}")
    expect ran.stdout == expected
    expect ran.stderr.ends_with("in order\n  window: 0 B\n  spilled: 0\n")
  })
}

test "a zone that takes a time out of range leaves it in the heading" with scenarios {
  with_tool(() => {
    write_file("a", "0000-01-01 00:00:00\n0000-01-01 00:00:00 -03\n0000-01-01 13:00:00\n")
    expect times_and_sources("a --zone a=Etc/GMT-9")
      == ["0000-01-01T03:00:00 a:1", "0000-01-01T03:00:00 a:2", "0000-01-01T04:00:00 a:3"]
  })
}

test "an unknown zone is named" with scenarios {
  with_tool(() => {
    write_file("syslog", "Jan  6 10:00:00 web1 x\n")
    name = each("Europe/Atlantis", "europe/berlin", "Europe", "../UTC", "+01:00", "")
    expect run_command("syslog --format syslog=syslog --year syslog=2027 --zone syslog={name}")
      == misuse("--zone syslog={name}: expected an IANA name, such as Asia/Tokyo")
  })
}
