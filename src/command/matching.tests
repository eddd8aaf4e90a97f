// What --match keeps.
import server/scenarios { CommandResult, read_file, run_command, write_file }
import ../main { misuse, times_and_sources, with_tool }

fn write_requests() {
  write_file(
    "api.log",
    """
      2027-01-06T10:00:01Z req-42 start
      2027-01-06T10:00:02Z req-7 start
      2027-01-06T10:00:06Z req-42 failed
      2027-01-06T10:00:03Z req-42 waits for req-7
      2027-01-06T10:00:07Z REQ-42 retried

      """,
  )
  write_file(
    "db.log",
    """
      2027-01-06 10:00:04 checkpoint
      2027-01-06 10:00:05 lock held by req-7
      2027-01-06 10:00:08 timeout for req-42
      """,
  )
}

test "--match keeps the lines that have its text, with their times and sources" with scenarios {
  with_tool(() => {
    write_requests()
    expected = """
      2027-01-06T10:00:01.000000000Z\tapi.log:1\t2027-01-06T10:00:01Z req-42 start
      2027-01-06T10:00:03.000000000Z\tapi.log:4\t2027-01-06T10:00:03Z req-42 waits for req-7
      2027-01-06T10:00:06.000000000Z\tapi.log:3\t2027-01-06T10:00:06Z req-42 failed
      2027-01-06T10:00:06.000000000Z\tdb.log:3\t2027-01-06 10:00:08 timeout for req-42

      """
    expect run_command("-q api.log db.log --clock db.log=-2s --match req-42")
      == CommandResult { stdout: expected }
  })
}

test "a line that has any of several --match texts is written once" with scenarios {
  with_tool(() => {
    write_requests()
    expected = """
      2027-01-06T10:00:02.000000000Z\tapi.log:2\t2027-01-06T10:00:02Z req-7 start
      2027-01-06T10:00:03.000000000Z\tapi.log:4\t2027-01-06T10:00:03Z req-42 waits for req-7
      2027-01-06T10:00:03.000000000Z\tdb.log:2\t2027-01-06 10:00:05 lock held by req-7
      2027-01-06T10:00:07.000000000Z\tapi.log:5\t2027-01-06T10:00:07Z REQ-42 retried

      """
    texts = "--match req-7 --match waits --match req-7 --match REQ"
    expect run_command("-q api.log db.log --clock db.log=-2s --memory 0 {texts}")
      == CommandResult { stdout: expected }
  })
}

test "--match searches the log's own bytes, and not what the timeline adds" with scenarios {
  with_tool(() => {
    write_file(
      "web.log",
      """
        2027-01-06T11:00:01+01:00 from 10.0.0.1
        2027-01-06T11:00:02+01:00 from 10a0b0c1
        2027-01-06T11:00:03+01:00 rotated web.log
        2027-01-06T11:00:04+01:00 idle
        2027-01-06T11:00:05+01:00 user=zoë

        """,
    )
    expected = """
      2027-01-06T10:00:01.000000000Z\tweb.log:1\t2027-01-06T11:00:01+01:00 from 10.0.0.1
      2027-01-06T10:00:03.000000000Z\tweb.log:3\t2027-01-06T11:00:03+01:00 rotated web.log
      2027-01-06T10:00:05.000000000Z\tweb.log:5\t2027-01-06T11:00:05+01:00 user=zoë

      """
    texts = "--match 10.0.0.1 --match web.log --match T10:00 --match 11:00:05"
    expect run_command("-q web.log {texts}") == CommandResult { stdout: expected }
  })
}

test "a --match TEXT may look like an option, or have spaces or a carriage return" with scenarios {
  with_tool(() => {
    write_file("api", "2027-01-06T10:00:01Z ran --help\n2027-01-06T10:00:02Z a=b, c\r\n")
    expect times_and_sources("api --match --help") == ["10:00:01 api:1"]
    expect times_and_sources("api --match ' a=b, c\r'") == ["10:00:02 api:2"]
    expect times_and_sources("api --match 'help '") == []
  })
}

test "a multiline entry is kept whole if any of its lines matches" with scenarios {
  with_tool(() => {
    crash = "2027-01-06T10:00:02Z crash\n  at orders.save\n  at main\n"
    write_file("api", "heading\nof api\n{crash}2027-01-06T10:00:01Z late\n  at cart\n")
    command = "-q api --memory {each("0", "1M")} --match"
    expect run_command("{command} {each("crash", "orders", "main")}").stdout
      == "2027-01-06T10:00:02.000000000Z\tapi:3\t{crash}"
    expect run_command("{command} api").stdout
      == "2027-01-06T10:00:02.000000000Z\tapi:1\theading\nof api\n"
    expect run_command("{command} cart").stdout
      == "2027-01-06T10:00:01.000000000Z\tapi:6\t2027-01-06T10:00:01Z late\n  at cart\n"
  })
}

test "a jump is noted even if --match leaves out its entry" with scenarios {
  with_tool(() => {
    write_file(
      "db.log",
      """
        2027-01-06 10:00:02 connected
        2027-01-06 10:00:05 disk full
        2027-01-06 11:00:07 retrying
        2027-01-06 11:00:08 disk freed

        """,
    )
    expected = """
      2027-01-06T10:00:05.000000000Z\tdb.log:2\t2027-01-06 10:00:05 disk full
      2027-01-06T11:00:07.000000000Z\tjump\tdb.log:3: the clock seems to have jumped forward 1h0m2s, or the log was silent
      2027-01-06T11:00:08.000000000Z\tdb.log:4\t2027-01-06 11:00:08 disk freed

      """
    expect run_command("-q db.log --match disk") == CommandResult { stdout: expected }
  })
}

test "the lines that --match leaves out still decide how a repeated time is read" with scenarios {
  with_tool(() => {
    write_file(
      "syslog",
      """
        Oct 25 02:40:00 web1 backup started
        Oct 25 02:55:00 web1 cron
        Oct 25 02:05:00 web1 cron
        Oct 25 02:20:00 web1 cron
        Oct 25 02:45:00 web1 backup done

        """,
    )
    expected = """
      2026-10-25T00:40:00.000000000Z\tsyslog:1\tOct 25 02:40:00 web1 backup started
      2026-10-25T01:45:00.000000000Z\tsyslog:5\tOct 25 02:45:00 web1 backup done

      """
    options = "--format syslog=syslog --year syslog=2026 --zone syslog=Europe/Berlin --jump 1d"
    expect run_command("-q syslog {options} --match backup") == CommandResult { stdout: expected }
  })
}

test "a --match that finds nothing isn't an error, and --out is still written" with scenarios {
  with_tool(() => {
    write_requests()
    write_file("timeline", "old\n")
    expect run_command("-q api.log --match req-99") == CommandResult {}
    out = each("timeline", "new")
    expect run_command("-q api.log --match req-99 --out {out}") == CommandResult {}
    expect read_file(out) == ""
  })
}

test "--measure describes the whole log, whatever matches" with scenarios {
  with_tool(() => {
    write_requests()
    expected = """
      api.log: 5 entries, 1 out of order
        worst lag: 3s, at line 4
        straying up to 163 B: 1
        window: 163 B

      """
    expect run_command("api.log --measure --match req-99") == CommandResult { stdout: expected }
  })
}

test "a --match TEXT that's empty or has a newline is refused" with scenarios {
  with_tool(() => {
    write_requests()
    others = each("", "--match req", "--measure", "missing.log")
    expect run_command("api.log {others} --match '{each("", "\n", "start\n2027")}'")
      == misuse("--match: TEXT can't be empty, or have a newline in it")
  })
}
