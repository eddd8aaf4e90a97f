// Formats and patterns, and where in a line a timestamp may be.
import server/scenarios { CommandResult, run_command, write_file }
import ../main { misuse, times_and_sources, with_tool }

test "each log has its own layout" with scenarios {
  with_tool(() => {
    write_file("api", "2023-11-14T22:13:21Z up\n")
    write_file("db", "up ts=1700000000\n")
    expect run_command("api db --format db=unix --after db=ts=").stdout.lines() == [
      "2023-11-14T22:13:20.000000000Z\tdb:1\tup ts=1700000000",
      "2023-11-14T22:13:21.000000000Z\tapi:1\t2023-11-14T22:13:21Z up",
    ]
    expect run_command("db --format db=roman").exit_code == 2
  })
}

test "a byte-order mark, a leap second and each length of unix time are read" with scenarios {
  with_tool(() => {
    write_file(
      "a.log",
      """
        \u{feff}[2016/12/31 23:59:59,5] marked
        2016-12-31 23:59:60.2 leap second
        2017-01-01 00:00:00 new year

        """,
    )
    write_file(
      "u.log",
      """
        1483228799600 ms
        1483228799400001 us
        1483228800000000001 ns
        148322880000 twelve digits

        """,
    )
    expected = """
      2016-12-31T23:59:59.400001000Z\tu.log:2\t1483228799400001 us
      2016-12-31T23:59:59.500000000Z\ta.log:1\t\u{feff}[2016/12/31 23:59:59,5] marked
      2016-12-31T23:59:59.600000000Z\tu.log:1\t1483228799600 ms
      2016-12-31T23:59:59.999999999Z\ta.log:2\t2016-12-31 23:59:60.2 leap second
      2017-01-01T00:00:00.000000000Z\ta.log:3\t2017-01-01 00:00:00 new year
      2017-01-01T00:00:00.000000001Z\tu.log:3\t1483228800000000001 ns
      148322880000 twelve digits

      """
    expect run_command("-q a.log u.log --format u.log=unix") == CommandResult { stdout: expected }
  })
}

test "a format may be a pattern" with scenarios {
  with_tool(() => {
    write_file("web", "[Wed Jan 06 10:00:02.5 2027] timeout\n[Wed Jan  6 10:00:00 2027] refused\n")
    write_file("redis", "7:M 06 Jan 2027 10:00:01.100 * saving\n")
    web = "web --format 'web=[%a %b %d %H:%M:%S %Y]'"
    redis = "redis --format 'redis=%? %d %b %Y %H:%M:%S' --after redis=:"
    expect times_and_sources("{web} {redis}")
      == ["10:00:00 web:2", "10:00:01.1 redis:1", "10:00:02.5 web:1"]
  })
}

test "a pattern that can't give a time is refused" with scenarios {
  with_tool(() => {
    write_file("syslog", "Jan  6 10:00:00 web1 x\n")
    (pattern, problem) = each(
      (
        "%b %d %H:%M",
        "a pattern needs one month, day, hour, minute and second, and at most one year",
      ),
      ("%b %d %T", "a % has to be followed by one of Y m b d a H M S ? %"),
    )
    expect run_command("syslog --format 'syslog={pattern}'")
      == misuse("--format syslog={pattern}: {problem}")
  })
}

test "a server's logs are merged as they are" with scenarios {
  with_tool(() => {
    write_file(
      "syslog",
      """
        Dec 31 23:59:58 web1 sshd[22]: accepted
        Jan  1 00:00:03 web1 kernel: oom-killer
          pid 812 (java)
        Dec 31 23:59:59 web1 cron[9]: late
        Jan 1 00:00:06.25 web1 systemd[1]: restarted

        """,
    )
    write_file(
      "error.log",
      """
        [Thu Dec 31 18:00:02.123456 2026] [proxy:error] timeout
        [Thu Dec 31 18:00:04.000001 2026] [proxy:error] refused

        """,
    )
    write_file(
      "kubelet.log",
      """
        I1231 23:00:01.500000    1 pod.go:1] probing
        E1231 23:00:05.000000    1 pod.go:2] probe failed

        """,
    )
    write_file(
      "redis.log",
      """
        7:M 01 Jan 2027 04:30:00.100 * saving
        8:C 01 Jan 2027 04:30:03.000 * saved

        """,
    )
    expected = """
      2026-12-31T22:59:58.000000000Z\tsyslog:1\tDec 31 23:59:58 web1 sshd[22]: accepted
      2026-12-31T22:59:59.000000000Z\tsyslog:4\tDec 31 23:59:59 web1 cron[9]: late
      2026-12-31T23:00:00.100000000Z\tredis.log:1\t7:M 01 Jan 2027 04:30:00.100 * saving
      2026-12-31T23:00:01.500000000Z\tkubelet.log:1\tI1231 23:00:01.500000    1 pod.go:1] probing
      2026-12-31T23:00:02.123456000Z\terror.log:1\t[Thu Dec 31 18:00:02.123456 2026] [proxy:error] timeout
      2026-12-31T23:00:03.000000000Z\tsyslog:2\tJan  1 00:00:03 web1 kernel: oom-killer
        pid 812 (java)
      2026-12-31T23:00:03.000000000Z\tredis.log:2\t8:C 01 Jan 2027 04:30:03.000 * saved
      2026-12-31T23:00:04.000001000Z\terror.log:2\t[Thu Dec 31 18:00:04.000001 2026] [proxy:error] refused
      2026-12-31T23:00:05.000000000Z\tkubelet.log:2\tE1231 23:00:05.000000    1 pod.go:2] probe failed
      2026-12-31T23:00:06.250000000Z\tsyslog:5\tJan 1 00:00:06.25 web1 systemd[1]: restarted

      """
    arguments = [
      "-q syslog --format syslog=syslog --year syslog=2026 --zone syslog=Europe/Berlin",
      "error.log --format 'error.log=[%a %b %d %H:%M:%S %Y]' --zone error.log=America/New_York",
      "kubelet.log --format 'kubelet.log=%?%m%d %H:%M:%S' --year kubelet.log=2026",
      "redis.log --format 'redis.log=%? %d %b %Y %H:%M:%S' --after redis.log=:",
      "--zone redis.log=Asia/Kolkata",
    ]
    expect run_command(arguments.join(" ")) == CommandResult { stdout: expected }
  })
}

test "the first entry after a crash is its own, and keeps its zero bytes" with scenarios {
  with_tool(() => {
    reboot = "\u{0}\u{0}\u{0}2027-01-06 10:30:00 reboot\n  after a crash\n"
    write_file("z.log", "2027-01-06 10:00:00 up\n{reboot}2027-01-06 10:30:01 ready\n")
    write_file("api.log", "2027-01-06T10:15:00Z no answer\n")
    expected = [
      "2027-01-06T10:00:00.000000000Z\tz.log:1\t2027-01-06 10:00:00 up\n",
      "2027-01-06T10:15:00.000000000Z\tapi.log:1\t2027-01-06T10:15:00Z no answer\n",
      "2027-01-06T10:30:00.000000000Z\tz.log:2\t{reboot}",
      "2027-01-06T10:30:01.000000000Z\tz.log:4\t2027-01-06 10:30:01 ready\n",
    ]
    expect run_command("-q --jump 1d z.log api.log") == CommandResult { stdout: expected.join("") }
  })
}

test "a log's first timestamp may follow zero bytes" with scenarios {
  with_tool(() => {
    first = "{"\u{0}".repeat(each(70, 300_000))}Dec 31 23:59:58 web1 rotated\n"
    second = "Jan  1 00:00:03 web1 kernel: oom-killer\n"
    write_file("syslog", first + second)
    expected = "2026-12-31T22:59:58.000000000Z\tsyslog:1\t{first}"
      + "2026-12-31T23:00:03.000000000Z\tsyslog:2\t{second}"
    options = "--format syslog=syslog --year syslog=2026 --zone syslog=Europe/Berlin"
    expect run_command("-q syslog {options}") == CommandResult { stdout: expected }
  })
}

test "only the zero bytes that begin a line are passed over" with scenarios {
  with_tool(() => {
    zeros = "\u{0}\u{0}"
    one = "2027-01-06 10:00:00 one\n{zeros}\n{zeros}  2027-01-06 10:00:09 indented\n"
    cut = "2027-01-06 10:00:02 cut sho{zeros}2027-01-06 10:00:08 within a line\n"
    bracketed = "\u{0}[2027-01-06 10:00:04] in brackets\n"
    (probing, restarted) = ("I0106 10:00:01.5 probing\n", "{zeros}E0106 10:00:03.5 restarted\n")
    write_file("a.log", "{one}{cut}{bracketed}")
    write_file("k.log", "{probing}{restarted}")
    expected = [
      "2027-01-06T10:00:00.000000000Z\ta.log:1\t{one}",
      "2027-01-06T10:00:01.500000000Z\tk.log:1\t{probing}",
      "2027-01-06T10:00:02.000000000Z\ta.log:4\t{cut}",
      "2027-01-06T10:00:03.500000000Z\tk.log:2\t{restarted}",
      "2027-01-06T10:00:04.000000000Z\ta.log:5\t{bracketed}",
    ]
    expect run_command("-q -m 0 a.log k.log --format 'k.log=%?%m%d %H:%M:%S' --year k.log=2027")
      == CommandResult { stdout: expected.join("") }
  })
}
