// These tests run the real main on a simulated machine.
import random
import shlex
import time
import server/scenarios { CommandResult, check_all_or_nothing, read_file, run_command, write_file }
import ./entries { Entry }
import ./incidents
import ./plain

pub fn with_tool(scene: fn()) { scenarios.run(main, autostart: false, scene) }

// Small blocks make a short log act like a long one.
pub type BlockBits = Int where 0 <= it <= 15

pub fn with_drawn_grain(seed: u16, bits: BlockBits, scene: fn()) {
  grain = Grain { cores: 1 + seed % 4, block_bytes: 1 << bits }
  scenarios.run(() => straighten(grain), autostart: false, scene)
}

// Each entry is a block, and each slice has one, so three cores are busy at once.
pub fn with_busy_cores(scene: fn()) {
  scenarios.run(() => straighten(Grain { cores: 3, block_bytes: 1 }), autostart: false, scene)
}

pub fn failure(message: Str) -> CommandResult {
  CommandResult { exit_code: 1, stderr: "straighten: {message}\n" }
}

pub fn misuse(message: Str) -> CommandResult { CommandResult { ..failure(message), exit_code: 2 } }

// Writes a log with an entry at each of these times past 10:00. Each entry weighs 150 bytes.
pub fn write_log(name: Str, times: [Int], unit: Duration = 1s) {
  ten = time.parse("2027-01-06T10:00:00Z") else panic("it's a time")
  write_file(name, times.map(at => "{time.format_ms(ten + at * unit)[..19]} x\n").join(""))
}

// Returns what a run that has to succeed prints.
pub fn timeline_of(arguments: Str) -> Text {
  ran = run_command(arguments)
  expect ran.exit_code == 0
  ran.stdout
}

// Shortens each line of the timeline to its time and its source, as in "10:00:01.5 api:2". The date
// is left out if it's 2027-01-06, and the later lines of an entry are left as they are.
pub fn times_and_sources(arguments: Str) -> List<Text> {
  timeline_of(arguments).lines().map(row => {
    [stamp, source, ..] = row.split('\t').list() else return "{row}"
    fraction = stamp[19..29].trim_end_chars("0").trim_suffix(".")
    "{stamp[..19].trim_prefix("2027-01-06T")}{fraction} {source}"
  })
}

test "an entry has its time, its source and all of its lines" with scenarios {
  with_tool(() => {
    write_file("api", "2027-01-06 11:00:00+01:00 crash\r\n  at main")
    expect run_command("api").stdout
      == "2027-01-06T10:00:00.000000000Z\tapi:1\t2027-01-06 11:00:00+01:00 crash\r\n  at main\n"
  })
}

test "a log that can't be used is named" with scenarios {
  with_tool(() => {
    write_file("prose", "no times here\n")
    expect run_command("gone") == failure("gone: no such file or folder")
    expect run_command("prose") == failure("prose: no line has a timestamp in the expected format")
  })
}

test "a log is never overwritten, or taken twice" with scenarios {
  with_tool(() => {
    write_file("api", "2027-01-06T10:00:00Z up\n")
    expect run_command("api -o ./api") == misuse("--out would overwrite api")
    expect run_command("api ./api") == misuse("api and ./api are the same log")
    expect read_file("api") == "2027-01-06T10:00:00Z up\n"
  })
}

test "whatever fails, --out has the old timeline or all of the new one" with scenarios {
  with_tool(() => {
    write_file("api", "2027-01-06T10:00:01Z second\n2027-01-06T10:00:00Z first\n")
    write_file("timeline", "old\n")
    check_all_or_nothing("api --memory 0 --out timeline")
  })
}

test "cores that run at the same time write the same timeline" with scenarios {
  with_busy_cores(() => {
    write_log("api", [3, 2, 5, 9, 6, 7, 8, 1])
    write_log("db", [2, 4, 4, 6])
    expected = run_command("api db").stdout
    expect expected.count("\n") == 12
    simulate(only: [], () => {
      expect run_command("api db --quiet --memory 600") == CommandResult { stdout: expected }
      expect run_command("api db --memory 600 --out timeline").exit_code == 0
    })

    expect read_file("timeline") == expected
  })
}

test "cores that run at the same time keep the same entries for --match" with scenarios {
  with_busy_cores(() => {
    write_log("api", [3, 2, 5, 9, 6, 7, 8, 1])
    write_log("db", [2, 4, 4, 6])
    expected = """
      2027-01-06T10:00:01.000000000Z\tapi:8\t2027-01-06T10:00:01 x
      2027-01-06T10:00:06.000000000Z\tapi:5\t2027-01-06T10:00:06 x
      2027-01-06T10:00:06.000000000Z\tdb:4\t2027-01-06T10:00:06 x

      """
    command = "api db --quiet --memory 600 --match :01 --match :06"
    simulate(only: [], () => {
      expect run_command(command) == CommandResult { stdout: expected }
      expect run_command("{command} --out timeline") == CommandResult {}
    })

    expect read_file("timeline") == expected
  })
}

test "--out is all or nothing on several cores" with scenarios {
  with_busy_cores(() => {
    write_log("api", [2, 1, 3, 4])
    write_file("timeline", "old\n")
    check_all_or_nothing("api --out timeline")
  })
}

test "empty logs make an empty timeline" with scenarios {
  with_tool(() => {
    write_file("api", "")
    write_file("timeline", "old\n")
    expect run_command("api --quiet") == CommandResult {}
    expect run_command("api --quiet --out timeline") == CommandResult {}
    expect read_file("timeline") == ""
  })
}

table Body  | text: Str {
  bare      | "\n"
  windows   | " ok\r\n"
  multiline | " crash\n  at 2027-01-06T10:00:00Z\n\ncaused by: é\n"
}

// There are few times and few logs, so that ties are common.
type Second = Int where 0 <= it <= 9
type Name = c | b | a
data Written { log: Name, second: Second, has_nanosecond: Bool, body: Body }
type Budget = Int where 0 <= it <= 4000

fn Written.stamp(self, shift: Int = 0) -> Text {
  "2027-01-06T10:00:{30 + @second + shift}.00000000{Int(@has_nanosecond)}Z"
}

type Shift = Int where -5 <= it <= 5
type LineCount = Int where 1 <= it <= 12
data Correction { log: Name, first: LineCount, count: LineCount, shift: Shift }
type Clocks = List<Correction> where it.size <= 4

fn Correction.covers(self, log: Name, line: Int) -> Bool {
  @log == log and @first <= line < @first + @count
}

fn Correction.option(self) -> Text {
  " --clock {@log.name}:{@first}-{@first + @count - 1}={@shift}s"
}

// The spec, done the plain way: list the entries by source position, and sort them stably by time.
test "the timeline is a plain sort's, whatever the memory" (
  all: List<Written>,
  clocks: Clocks,
  memory: Budget,
) with scenarios {
  with_tool(() => {
    var rows = List<(Text, Text)>()
    for log in Name.all {
      var contents = ""
      for written in all.filter(each => each.log == log) {
        text = "{written.stamp()}{written.body.text}"
        line = contents.count("\n") + 1
        shift = clocks.filter(clock => clock.covers(log, line)).sum(clock => clock.shift)
        rows.push((written.stamp(shift), "{log.name}:{line}\t{text}"))
        contents += text
      }

      write_file(log.name, contents)
    }

    expected = rows.sorted_by(row => row.0[..]).map(((time, rest)) => "{time}\t{rest}").join("")
    corrections = clocks.map(clock => clock.option()).join("")
    expect run_command("c b a --quiet --memory {memory}{corrections}")
      == CommandResult { stdout: expected }
  })
}

test "the timeline and the report are the plain version's" (seed: u16, bits: BlockBits)
    with scenarios {
  with_drawn_grain(seed, bits, () => {
    var rng = random.new(seed)
    names: List<Text> = ["a", "bb", "c".repeat(70)].first_items(1 + rng.below(3))
    memory = rng.below(1 << rng.below(18))
    var arguments = "--memory {memory}", all = List<List<Entry>>(), contents = ""
    for source, name in names {
      sample = incidents.any_log(rng.below(400), edit rng)
      write_file(name, sample.text)
      arguments += " {name}{sample.options(name)}"
      all.push(plain.entries_of(sample.text, source, sample.settings))
      contents += sample.text
    }

    description = plain.description(names, all, memory)
    expect run_command(arguments) == CommandResult {
      stdout: plain.timeline(names, all.flatten()).into_text_lossy(),
      stderr: description,
    }

    texts = List.filled_by(1 + rng.below(3), _ => incidents.any_text(contents, edit rng))
    for text in texts { arguments += " {shlex.join(["--match", text])}" }
    expect run_command(arguments) == CommandResult {
      stdout: plain.timeline(names, all.flatten(), texts).into_text_lossy(),
      stderr: description,
    }
  })
}

test "--measure describes each log, and writes no timeline" with scenarios {
  with_tool(() => {
    write_log("api", [10, 12, 11] + List.filled(20, 30) + [5])
    write_log("db", [1])
    expected = """
      api: 24 entries, 2 out of order
        worst lag: 25s, at line 24
        straying up to 150 B: 1
        straying up to 3.4 KiB: 1
        window: 3.4 KiB
      db: 1 entry, in order
        window: 0 B

      """
    expect run_command("--measure api db") == CommandResult { stdout: expected }
    expect run_command("--measure api --out timeline").exit_code == 2
  })
}

test "the worst lag is measured to the nanosecond" with scenarios {
  with_tool(() => {
    write_file("api", [900, 800, 100].map(nanos => "2027-01-06T10:00:00.000000{nanos}Z\n").join(""))
    expect run_command("--measure api").stdout.contains("  worst lag: 800ns, at line 3\n")
  })
}

// This shares no arithmetic with the program, as the plain version does.
test "the worst lag is the furthest that an entry is behind one above it" (
  offsets: List<u16>,
  is_coarse: Bool,
) with scenarios {
  with_tool(() => {
    times = offsets.map(
      offset => 1_799_229_590_000_000_000 + if is_coarse { Int(offset) << 40 } else { offset }
    )
    write_file("api", times.map(nanos => "{nanos}\n").join(""))
    lags = List.filled_by(times.size, at => (times[..at].max() else times[at]) - times[at])
    report = run_command("--measure api --format api=unix").stdout
    if lags.max() is some(ns) and ns > 0 and lags.find(ns) is some(at) {
      expect report.contains("  worst lag: {time.NanoDuration { ns }}, at line {at + 1}\n")
    } else {
      expect report.contains(", in order\n")
    }
  })
}

test "an ordered log spills nothing, even with no memory and no disk" (seconds: List<Second>)
    with scenarios {
  with_tool(() => {
    write_log("api", seconds.sorted())
    scenarios.main_host().edit_disk((edit disk) => { disk.free_bytes = 0 })
    ran = run_command("api --memory 0")
    expect ran.exit_code == 0 and ran.stdout.count("\n") == seconds.size
    expect ran.stderr.ends_with("in order\n  window: 0 B\n  spilled: 0\n")
  })
}

test "local disorder is repaired, and only the very late entry is spilled" with scenarios {
  with_tool(() => {
    swapped_pairs = List.filled_by(200, i => (i ^ 1) + 1)
    write_log("api", swapped_pairs + [0])
    ran = run_command("api --memory 4K")
    expect ran.stderr.ends_with("  window: 150 B\n  spilled: 1\n")
    expect ran.stdout.starts_with("2027-01-06T10:00:00.000000000Z\tapi:201\t")
  })
}

test "a log that's ordered only once it's corrected spills nothing" with scenarios {
  with_tool(() => {
    write_log("api", [30, 31, 2, 3])
    expect run_command("api --memory 0").stderr.ends_with("spilled: 2\n")
    expect run_command("api --memory 0 --clock api:3-=30s").stderr.ends_with("spilled: 0\n")
  })
}

test "the entries after a burst from the future spill, unless its lines are corrected"
    with scenarios {
  with_tool(() => {
    write_log("api", [1, 2] + List.filled(10, 3003) + List.filled(30, 4))
    expect run_command("api --memory 1K").stderr.ends_with("spilled: 30\n")
    expect run_command("api --memory 1K --clock api:3-12=-50m").stderr.ends_with("spilled: 0\n")
  })
}

test "each log has its own layout" with scenarios {
  with_tool(() => {
    write_file("api", "2023-11-14T22:13:21Z up\n")
    write_file("db", "up ts=1700000000\n")
    expect run_command("api db --format db=unix --after db=ts=").stdout.lines() == [
      "2023-11-14T22:13:20.000000000Z\tdb:1\tup ts=1700000000",
      "2023-11-14T22:13:21.000000000Z\tapi:1\t2023-11-14T22:13:21Z up",
    ]
    expect run_command("db --format db=roman").exit_code == 2
  })
}

test "a format may be a pattern" with scenarios {
  with_tool(() => {
    write_file("web", "[Wed Jan 06 10:00:02.5 2027] timeout\n[Wed Jan  6 10:00:00 2027] refused\n")
    write_file("redis", "7:M 06 Jan 2027 10:00:01.100 * saving\n")
    web = "web --format 'web=[%a %b %d %H:%M:%S %Y]'"
    redis = "redis --format 'redis=%? %d %b %Y %H:%M:%S' --after redis=:"
    expect times_and_sources("{web} {redis}")
      == ["10:00:00 web:2", "10:00:01.1 redis:1", "10:00:02.5 web:1"]
  })
}

test "a pattern that can't give a time is refused" with scenarios {
  with_tool(() => {
    write_file("syslog", "Jan  6 10:00:00 web1 x\n")
    (pattern, problem) = each(
      (
        "%b %d %H:%M",
        "a pattern needs one month, day, hour, minute and second, and at most one year",
      ),
      ("%b %d %T", "a % has to be followed by one of Y m b d a H M S ? %"),
    )
    expect run_command("syslog --format 'syslog={pattern}'")
      == misuse("--format syslog={pattern}: {problem}")
  })
}

test "a log with no year covers twelve months, from the one before its first" with scenarios {
  with_tool(() => {
    write_file(
      "a",
      """
        -- logs begin --
        Jan  1 00:00:01 first
        Dec 31 23:59:59 late
        Feb 29 10:00:00 leap day
        Feb 30 10:00:00 no such day
        Nov 30 23:59:60 the last month
        Dec  1 00:00:00 the first month

        """,
    )
    write_file(
      "b",
      """
        Jun 15 12:00:00 first
        May  1 00:00:00 the first month
        Feb 29 10:00:00 not in 2029
        [Apr 30 12:00:00] the last month
        Jun 15 12:00:01 +0100 is no zone here

        """,
    )
    expected = """
      2027-12-01T00:00:00.000000000Z\ta:7\tDec  1 00:00:00 the first month
      2027-12-31T23:59:59.000000000Z\ta:3\tDec 31 23:59:59 late
      2028-01-01T00:00:01.000000000Z\ta:1\t-- logs begin --
      2028-01-01T00:00:01.000000000Z\ta:2\tJan  1 00:00:01 first
      2028-02-29T10:00:00.000000000Z\ta:4\tFeb 29 10:00:00 leap day
      Feb 30 10:00:00 no such day
      2028-05-01T00:00:00.000000000Z\tb:2\tMay  1 00:00:00 the first month
      Feb 29 10:00:00 not in 2029
      2028-06-15T12:00:00.000000000Z\tb:1\tJun 15 12:00:00 first
      2028-06-15T12:00:01.000000000Z\tb:5\tJun 15 12:00:01 +0100 is no zone here
      2028-11-30T23:59:59.999999999Z\ta:6\tNov 30 23:59:60 the last month
      2029-04-30T12:00:00.000000000Z\tb:4\t[Apr 30 12:00:00] the last month

      """
    options = "--format a=syslog --year a=2028 --format b=syslog --year b=2028"
    expect run_command("-q --jump 1000d a b {options}") == CommandResult { stdout: expected }
  })
}

test "a correction never changes which year is chosen" with scenarios {
  with_tool(() => {
    write_file("a", "Jan 31 23:00:00 a\nDec 31 12:00:00 b\n")
    expect times_and_sources("a --format a=syslog --year a=2027 --clock a=2h")
      == ["2026-12-31T14:00:00 a:2", "2027-02-01T01:00:00 a:1"]
  })
}

test "a month outside the years 0000 to 9999 begins no entry" with scenarios {
  with_tool(() => {
    write_file("a", "Jan  1 00:00:00\nDec 31 23:59:59\n")
    write_file("b", "Dec 31 23:59:59\nJan  1 00:00:00\n")
    expect times_and_sources("a b --format a=syslog --year a=0000 --format b=syslog --year b=9999")
      == [
        "0000-01-01T00:00:00 a:1",
        "Dec 31 23:59:59",
        "9999-12-31T23:59:59 b:1",
        "Jan  1 00:00:00",
      ]
  })
}

test "--year is four digits, for just the formats that have none" with scenarios {
  with_tool(() => {
    write_file("a", each("Jan  6 10:00:00 web1 x\n", ""))
    for format in ["syslog", "%m%d%H%M%S"] {
      expect run_command("a --format a={format}")
        == misuse("a: its format has no year, so it needs a --year")
    }

    for format in ["iso", "unix", "apache", "%Y%m%d%H%M%S"] {
      expect run_command("a --year a=2027 --format a={format}")
        == misuse("--year a=2027: the log's format has its own year")
    }

    for year in ["", "27", "027", "02027", "+202", "-202", "2_27", "202x"] {
      expect run_command("a --format a=syslog --year a={year}")
        == misuse("--year a={year}: expected four digits")
    }
  })
}

test "a server's logs are merged as they are" with scenarios {
  with_tool(() => {
    write_file(
      "syslog",
      """
        Dec 31 23:59:58 web1 sshd[22]: accepted
        Jan  1 00:00:03 web1 kernel: oom-killer
          pid 812 (java)
        Dec 31 23:59:59 web1 cron[9]: late
        Jan 1 00:00:06.25 web1 systemd[1]: restarted

        """,
    )
    write_file(
      "error.log",
      """
        [Thu Dec 31 18:00:02.123456 2026] [proxy:error] timeout
        [Thu Dec 31 18:00:04.000001 2026] [proxy:error] refused

        """,
    )
    write_file(
      "kubelet.log",
      """
        I1231 23:00:01.500000    1 pod.go:1] probing
        E1231 23:00:05.000000    1 pod.go:2] probe failed

        """,
    )
    write_file(
      "redis.log",
      """
        7:M 01 Jan 2027 04:30:00.100 * saving
        8:C 01 Jan 2027 04:30:03.000 * saved

        """,
    )
    expected = """
      2026-12-31T22:59:58.000000000Z\tsyslog:1\tDec 31 23:59:58 web1 sshd[22]: accepted
      2026-12-31T22:59:59.000000000Z\tsyslog:4\tDec 31 23:59:59 web1 cron[9]: late
      2026-12-31T23:00:00.100000000Z\tredis.log:1\t7:M 01 Jan 2027 04:30:00.100 * saving
      2026-12-31T23:00:01.500000000Z\tkubelet.log:1\tI1231 23:00:01.500000    1 pod.go:1] probing
      2026-12-31T23:00:02.123456000Z\terror.log:1\t[Thu Dec 31 18:00:02.123456 2026] [proxy:error] timeout
      2026-12-31T23:00:03.000000000Z\tsyslog:2\tJan  1 00:00:03 web1 kernel: oom-killer
        pid 812 (java)
      2026-12-31T23:00:03.000000000Z\tredis.log:2\t8:C 01 Jan 2027 04:30:03.000 * saved
      2026-12-31T23:00:04.000001000Z\terror.log:2\t[Thu Dec 31 18:00:04.000001 2026] [proxy:error] refused
      2026-12-31T23:00:05.000000000Z\tkubelet.log:2\tE1231 23:00:05.000000    1 pod.go:2] probe failed
      2026-12-31T23:00:06.250000000Z\tsyslog:5\tJan 1 00:00:06.25 web1 systemd[1]: restarted

      """
    arguments = [
      "-q syslog --format syslog=syslog --year syslog=2026 --zone syslog=Europe/Berlin",
      "error.log --format 'error.log=[%a %b %d %H:%M:%S %Y]' --zone error.log=America/New_York",
      "kubelet.log --format 'kubelet.log=%?%m%d %H:%M:%S' --year kubelet.log=2026",
      "redis.log --format 'redis.log=%? %d %b %Y %H:%M:%S' --after redis.log=:",
      "--zone redis.log=Asia/Kolkata",
    ]
    expect run_command(arguments.join(" ")) == CommandResult { stdout: expected }
  })
}

fn write_requests() {
  write_file(
    "api.log",
    """
      2027-01-06T10:00:01Z req-42 start
      2027-01-06T10:00:02Z req-7 start
      2027-01-06T10:00:06Z req-42 failed
      2027-01-06T10:00:03Z req-42 waits for req-7
      2027-01-06T10:00:07Z REQ-42 retried

      """,
  )
  write_file(
    "db.log",
    """
      2027-01-06 10:00:04 checkpoint
      2027-01-06 10:00:05 lock held by req-7
      2027-01-06 10:00:08 timeout for req-42
      """,
  )
}

test "--match keeps the lines that have its text, with their times and sources" with scenarios {
  with_tool(() => {
    write_requests()
    expected = """
      2027-01-06T10:00:01.000000000Z\tapi.log:1\t2027-01-06T10:00:01Z req-42 start
      2027-01-06T10:00:03.000000000Z\tapi.log:4\t2027-01-06T10:00:03Z req-42 waits for req-7
      2027-01-06T10:00:06.000000000Z\tapi.log:3\t2027-01-06T10:00:06Z req-42 failed
      2027-01-06T10:00:06.000000000Z\tdb.log:3\t2027-01-06 10:00:08 timeout for req-42

      """
    expect run_command("-q api.log db.log --clock db.log=-2s --match req-42")
      == CommandResult { stdout: expected }
  })
}

test "a line that has any of several --match texts is written once" with scenarios {
  with_tool(() => {
    write_requests()
    expected = """
      2027-01-06T10:00:02.000000000Z\tapi.log:2\t2027-01-06T10:00:02Z req-7 start
      2027-01-06T10:00:03.000000000Z\tapi.log:4\t2027-01-06T10:00:03Z req-42 waits for req-7
      2027-01-06T10:00:03.000000000Z\tdb.log:2\t2027-01-06 10:00:05 lock held by req-7
      2027-01-06T10:00:07.000000000Z\tapi.log:5\t2027-01-06T10:00:07Z REQ-42 retried

      """
    texts = "--match req-7 --match waits --match req-7 --match REQ"
    expect run_command("-q api.log db.log --clock db.log=-2s --memory 0 {texts}")
      == CommandResult { stdout: expected }
  })
}

test "--match searches the log's own bytes, and not what the timeline adds" with scenarios {
  with_tool(() => {
    write_file(
      "web.log",
      """
        2027-01-06T11:00:01+01:00 from 10.0.0.1
        2027-01-06T11:00:02+01:00 from 10a0b0c1
        2027-01-06T11:00:03+01:00 rotated web.log
        2027-01-06T11:00:04+01:00 idle
        2027-01-06T11:00:05+01:00 user=zoë

        """,
    )
    expected = """
      2027-01-06T10:00:01.000000000Z\tweb.log:1\t2027-01-06T11:00:01+01:00 from 10.0.0.1
      2027-01-06T10:00:03.000000000Z\tweb.log:3\t2027-01-06T11:00:03+01:00 rotated web.log
      2027-01-06T10:00:05.000000000Z\tweb.log:5\t2027-01-06T11:00:05+01:00 user=zoë

      """
    texts = "--match 10.0.0.1 --match web.log --match T10:00 --match 11:00:05"
    expect run_command("-q web.log {texts}") == CommandResult { stdout: expected }
  })
}

test "a --match TEXT may look like an option, or have spaces or a carriage return" with scenarios {
  with_tool(() => {
    write_file("api", "2027-01-06T10:00:01Z ran --help\n2027-01-06T10:00:02Z a=b, c\r\n")
    expect times_and_sources("api --match --help") == ["10:00:01 api:1"]
    expect times_and_sources("api --match ' a=b, c\r'") == ["10:00:02 api:2"]
    expect times_and_sources("api --match 'help '") == []
  })
}

test "a multiline entry is kept whole if any of its lines matches" with scenarios {
  with_tool(() => {
    crash = "2027-01-06T10:00:02Z crash\n  at orders.save\n  at main\n"
    write_file("api", "heading\nof api\n{crash}2027-01-06T10:00:01Z late\n  at cart\n")
    command = "-q api --memory {each("0", "1M")} --match"
    expect run_command("{command} {each("crash", "orders", "main")}").stdout
      == "2027-01-06T10:00:02.000000000Z\tapi:3\t{crash}"
    expect run_command("{command} api").stdout
      == "2027-01-06T10:00:02.000000000Z\tapi:1\theading\nof api\n"
    expect run_command("{command} cart").stdout
      == "2027-01-06T10:00:01.000000000Z\tapi:6\t2027-01-06T10:00:01Z late\n  at cart\n"
  })
}

test "a jump is noted even if --match leaves out its entry" with scenarios {
  with_tool(() => {
    write_file(
      "db.log",
      """
        2027-01-06 10:00:02 connected
        2027-01-06 10:00:05 disk full
        2027-01-06 11:00:07 retrying
        2027-01-06 11:00:08 disk freed

        """,
    )
    expected = """
      2027-01-06T10:00:05.000000000Z\tdb.log:2\t2027-01-06 10:00:05 disk full
      2027-01-06T11:00:07.000000000Z\tjump\tdb.log:3: the clock seems to have jumped forward 1h0m2s, or the log was silent
      2027-01-06T11:00:08.000000000Z\tdb.log:4\t2027-01-06 11:00:08 disk freed

      """
    expect run_command("-q db.log --match disk") == CommandResult { stdout: expected }
  })
}

test "the lines that --match leaves out still decide how a repeated time is read" with scenarios {
  with_tool(() => {
    write_file(
      "syslog",
      """
        Oct 25 02:40:00 web1 backup started
        Oct 25 02:55:00 web1 cron
        Oct 25 02:05:00 web1 cron
        Oct 25 02:20:00 web1 cron
        Oct 25 02:45:00 web1 backup done

        """,
    )
    expected = """
      2026-10-25T00:40:00.000000000Z\tsyslog:1\tOct 25 02:40:00 web1 backup started
      2026-10-25T01:45:00.000000000Z\tsyslog:5\tOct 25 02:45:00 web1 backup done

      """
    options = "--format syslog=syslog --year syslog=2026 --zone syslog=Europe/Berlin --jump 1d"
    expect run_command("-q syslog {options} --match backup") == CommandResult { stdout: expected }
  })
}

test "a --match that finds nothing isn't an error, and --out is still written" with scenarios {
  with_tool(() => {
    write_requests()
    write_file("timeline", "old\n")
    expect run_command("-q api.log --match req-99") == CommandResult {}
    out = each("timeline", "new")
    expect run_command("-q api.log --match req-99 --out {out}") == CommandResult {}
    expect read_file(out) == ""
  })
}

test "--measure describes the whole log, whatever matches" with scenarios {
  with_tool(() => {
    write_requests()
    expected = """
      api.log: 5 entries, 1 out of order
        worst lag: 3s, at line 4
        straying up to 163 B: 1
        window: 163 B

      """
    expect run_command("api.log --measure --match req-99") == CommandResult { stdout: expected }
  })
}

test "a --match TEXT that's empty or has a newline is refused" with scenarios {
  with_tool(() => {
    write_requests()
    others = each("", "--match req", "--measure", "missing.log")
    expect run_command("api.log {others} --match '{each("", "\n", "start\n2027")}'")
      == misuse("--match: TEXT can't be empty, or have a newline in it")
  })
}

test "the first entry after a crash is its own, and keeps its zero bytes" with scenarios {
  with_tool(() => {
    reboot = "\u{0}\u{0}\u{0}2027-01-06 10:30:00 reboot\n  after a crash\n"
    write_file("z.log", "2027-01-06 10:00:00 up\n{reboot}2027-01-06 10:30:01 ready\n")
    write_file("api.log", "2027-01-06T10:15:00Z no answer\n")
    expected = [
      "2027-01-06T10:00:00.000000000Z\tz.log:1\t2027-01-06 10:00:00 up\n",
      "2027-01-06T10:15:00.000000000Z\tapi.log:1\t2027-01-06T10:15:00Z no answer\n",
      "2027-01-06T10:30:00.000000000Z\tz.log:2\t{reboot}",
      "2027-01-06T10:30:01.000000000Z\tz.log:4\t2027-01-06 10:30:01 ready\n",
    ]
    expect run_command("-q --jump 1d z.log api.log") == CommandResult { stdout: expected.join("") }
  })
}

test "a log's first timestamp may follow zero bytes" with scenarios {
  with_tool(() => {
    first = "{"\u{0}".repeat(each(70, 300_000))}Dec 31 23:59:58 web1 rotated\n"
    second = "Jan  1 00:00:03 web1 kernel: oom-killer\n"
    write_file("syslog", first + second)
    expected = "2026-12-31T22:59:58.000000000Z\tsyslog:1\t{first}"
      + "2026-12-31T23:00:03.000000000Z\tsyslog:2\t{second}"
    options = "--format syslog=syslog --year syslog=2026 --zone syslog=Europe/Berlin"
    expect run_command("-q syslog {options}") == CommandResult { stdout: expected }
  })
}

test "only the zero bytes that begin a line are passed over" with scenarios {
  with_tool(() => {
    zeros = "\u{0}\u{0}"
    one = "2027-01-06 10:00:00 one\n{zeros}\n{zeros}  2027-01-06 10:00:09 indented\n"
    cut = "2027-01-06 10:00:02 cut sho{zeros}2027-01-06 10:00:08 within a line\n"
    bracketed = "\u{0}[2027-01-06 10:00:04] in brackets\n"
    (probing, restarted) = ("I0106 10:00:01.5 probing\n", "{zeros}E0106 10:00:03.5 restarted\n")
    write_file("a.log", "{one}{cut}{bracketed}")
    write_file("k.log", "{probing}{restarted}")
    expected = [
      "2027-01-06T10:00:00.000000000Z\ta.log:1\t{one}",
      "2027-01-06T10:00:01.500000000Z\tk.log:1\t{probing}",
      "2027-01-06T10:00:02.000000000Z\ta.log:4\t{cut}",
      "2027-01-06T10:00:03.500000000Z\tk.log:2\t{restarted}",
      "2027-01-06T10:00:04.000000000Z\ta.log:5\t{bracketed}",
    ]
    expect run_command("-q -m 0 a.log k.log --format 'k.log=%?%m%d %H:%M:%S' --year k.log=2027")
      == CommandResult { stdout: expected.join("") }
  })
}
