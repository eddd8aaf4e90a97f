// These tests run the real main on a simulated machine.
import random
import shlex
import time
import server/scenarios { CommandResult, check_all_or_nothing, read_file, run_command, write_file }
import ./entries { Entry }
import ./incidents
import ./plain

pub fn with_tool(scene: fn()) { scenarios.run(main, autostart: false, scene) }

// Small blocks make a short log act like a long one.
pub type BlockBits = Int where 0 <= it <= 15

pub fn with_drawn_grain(seed: u16, bits: BlockBits, scene: fn()) {
  grain = Grain { cores: 1 + seed % 4, block_bytes: 1 << bits }
  scenarios.run(() => straighten(grain), autostart: false, scene)
}

// Each entry is a block, and each slice has one, so three cores are busy at once.
pub fn with_busy_cores(scene: fn()) {
  scenarios.run(() => straighten(Grain { cores: 3, block_bytes: 1 }), autostart: false, scene)
}

pub fn failure(message: Str) -> CommandResult {
  CommandResult { exit_code: 1, stderr: "straighten: {message}\n" }
}

pub fn misuse(message: Str) -> CommandResult { CommandResult { ..failure(message), exit_code: 2 } }

// Writes a log with an entry at each of these times past 10:00. Each entry weighs 150 bytes.
pub fn write_log(name: Str, times: [Int], unit: Duration = 1s) {
  ten = time.parse("2027-01-06T10:00:00Z") else panic("it's a time")
  write_file(name, times.map(at => "{time.format_ms(ten + at * unit)[..19]} x\n").join(""))
}

// Returns what a run that has to succeed prints.
pub fn timeline_of(arguments: Str) -> Text {
  ran = run_command(arguments)
  expect ran.exit_code == 0
  ran.stdout
}

// Shortens each line of the timeline to its time and its source, as in "10:00:01.5 api:2". The date
// is left out if it's 2027-01-06, and the later lines of an entry are left as they are.
pub fn times_and_sources(arguments: Str) -> List<Text> {
  timeline_of(arguments).lines().map(row => {
    [stamp, source, ..] = row.split('\t').list() else return "{row}"
    fraction = stamp[19..29].trim_end_chars("0").trim_suffix(".")
    "{stamp[..19].trim_prefix("2027-01-06T")}{fraction} {source}"
  })
}

test "an entry has its time, its source and all of its lines" with scenarios {
  with_tool(() => {
    write_file("api", "2027-01-06 11:00:00+01:00 crash\r\n  at main")
    expect run_command("api").stdout
      == "2027-01-06T10:00:00.000000000Z\tapi:1\t2027-01-06 11:00:00+01:00 crash\r\n  at main\n"
  })
}

test "a log that can't be used is named" with scenarios {
  with_tool(() => {
    write_file("prose", "no times here\n")
    expect run_command("gone") == failure("gone: no such file or folder")
    expect run_command("prose") == failure("prose: no line has a timestamp in the expected format")
  })
}

test "a log is never overwritten, or taken twice" with scenarios {
  with_tool(() => {
    write_file("api", "2027-01-06T10:00:00Z up\n")
    expect run_command("api -o ./api") == misuse("--out would overwrite api")
    expect run_command("api ./api") == misuse("api and ./api are the same log")
    expect read_file("api") == "2027-01-06T10:00:00Z up\n"
  })
}

test "whatever fails, --out has the old timeline or all of the new one" with scenarios {
  with_tool(() => {
    write_file("api", "2027-01-06T10:00:01Z second\n2027-01-06T10:00:00Z first\n")
    write_file("timeline", "old\n")
    check_all_or_nothing("api --memory 0 --out timeline")
  })
}

test "cores that run at the same time write the same timeline" with scenarios {
  with_busy_cores(() => {
    write_log("api", [3, 2, 5, 9, 6, 7, 8, 1])
    write_log("db", [2, 4, 4, 6])
    expected = run_command("api db").stdout
    expect expected.count("\n") == 12
    simulate(only: [], () => {
      expect run_command("api db --quiet --memory 600") == CommandResult { stdout: expected }
      expect run_command("api db --memory 600 --out timeline").exit_code == 0
    })

    expect read_file("timeline") == expected
  })
}

test "cores that run at the same time keep the same entries for --match" with scenarios {
  with_busy_cores(() => {
    write_log("api", [3, 2, 5, 9, 6, 7, 8, 1])
    write_log("db", [2, 4, 4, 6])
    expected = """
      2027-01-06T10:00:01.000000000Z\tapi:8\t2027-01-06T10:00:01 x
      2027-01-06T10:00:06.000000000Z\tapi:5\t2027-01-06T10:00:06 x
      2027-01-06T10:00:06.000000000Z\tdb:4\t2027-01-06T10:00:06 x

      """
    command = "api db --quiet --memory 600 --match :01 --match :06"
    simulate(only: [], () => {
      expect run_command(command) == CommandResult { stdout: expected }
      expect run_command("{command} --out timeline") == CommandResult {}
    })

    expect read_file("timeline") == expected
  })
}

test "--out is all or nothing on several cores" with scenarios {
  with_busy_cores(() => {
    write_log("api", [2, 1, 3, 4])
    write_file("timeline", "old\n")
    check_all_or_nothing("api --out timeline")
  })
}

test "empty logs make an empty timeline" with scenarios {
  with_tool(() => {
    write_file("api", "")
    write_file("timeline", "old\n")
    expect run_command("api --quiet") == CommandResult {}
    expect run_command("api --quiet --out timeline") == CommandResult {}
    expect read_file("timeline") == ""
  })
}

table Body  | text: Str {
  bare      | "\n"
  windows   | " ok\r\n"
  multiline | " crash\n  at 2027-01-06T10:00:00Z\n\ncaused by: é\n"
}

// There are few times and few logs, so that ties are common.
type Second = Int where 0 <= it <= 9
type Name = c | b | a
data Written { log: Name, second: Second, has_nanosecond: Bool, body: Body }
type Budget = Int where 0 <= it <= 4000

fn Written.stamp(self, shift: Int = 0) -> Text {
  "2027-01-06T10:00:{30 + @second + shift}.00000000{Int(@has_nanosecond)}Z"
}

type Shift = Int where -5 <= it <= 5
type LineCount = Int where 1 <= it <= 12
data Correction { log: Name, first: LineCount, count: LineCount, shift: Shift }
type Clocks = List<Correction> where it.size <= 4

fn Correction.covers(self, log: Name, line: Int) -> Bool {
  @log == log and @first <= line < @first + @count
}

fn Correction.option(self) -> Text {
  " --clock {@log.name}:{@first}-{@first + @count - 1}={@shift}s"
}

// The spec, done the plain way: list the entries by source position, and sort them stably by time.
test "the timeline is a plain sort's, whatever the memory" (
  all: List<Written>,
  clocks: Clocks,
  memory: Budget,
) with scenarios {
  with_tool(() => {
    var rows = List<(Text, Text)>()
    for log in Name.all {
      var contents = ""
      for written in all.filter(each => each.log == log) {
        text = "{written.stamp()}{written.body.text}"
        line = contents.count("\n") + 1
        shift = clocks.filter(clock => clock.covers(log, line)).sum(clock => clock.shift)
        rows.push((written.stamp(shift), "{log.name}:{line}\t{text}"))
        contents += text
      }

      write_file(log.name, contents)
    }

    expected = rows.sorted_by(row => row.0[..]).map(((time, rest)) => "{time}\t{rest}").join("")
    corrections = clocks.map(clock => clock.option()).join("")
    expect run_command("c b a --quiet --memory {memory}{corrections}")
      == CommandResult { stdout: expected }
  })
}

test "the timeline and the report are the plain version's" (seed: u16, bits: BlockBits)
    with scenarios {
  with_drawn_grain(seed, bits, () => {
    var rng = random.new(seed)
    names: List<Text> = ["a", "bb", "c".repeat(70)].first_items(1 + rng.below(3))
    memory = rng.below(1 << rng.below(18))
    var arguments = "--memory {memory}", all = List<List<Entry>>(), contents = ""
    for source, name in names {
      sample = incidents.any_log(rng.below(400), edit rng)
      write_file(name, sample.text)
      arguments += " {name}{sample.options(name)}"
      all.push(plain.entries_of(sample.text, source, sample.settings))
      contents += sample.text
    }

    description = plain.description(names, all, memory)
    expect run_command(arguments) == CommandResult {
      stdout: plain.timeline(names, all.flatten()).into_text_lossy(),
      stderr: description,
    }

    texts = List.filled_by(1 + rng.below(3), _ => incidents.any_text(contents, edit rng))
    for text in texts { arguments += " {shlex.join(["--match", text])}" }
    expect run_command(arguments) == CommandResult {
      stdout: plain.timeline(names, all.flatten(), texts).into_text_lossy(),
      stderr: description,
    }
  })
}

test "--measure describes each log, and writes no timeline" with scenarios {
  with_tool(() => {
    write_log("api", [10, 12, 11] + List.filled(20, 30) + [5])
    write_log("db", [1])
    expected = """
      api: 24 entries, 2 out of order
        worst lag: 25s, at line 24
        straying up to 150 B: 1
        straying up to 3.4 KiB: 1
        window: 3.4 KiB
      db: 1 entry, in order
        window: 0 B

      """
    expect run_command("--measure api db") == CommandResult { stdout: expected }
    expect run_command("--measure api --out timeline").exit_code == 2
  })
}

test "the worst lag is measured to the nanosecond" with scenarios {
  with_tool(() => {
    write_file("api", [900, 800, 100].map(nanos => "2027-01-06T10:00:00.000000{nanos}Z\n").join(""))
    expect run_command("--measure api").stdout.contains("  worst lag: 800ns, at line 3\n")
  })
}

// This shares no arithmetic with the program, as the plain version does.
test "the worst lag is the furthest that an entry is behind one above it" (
  offsets: List<u16>,
  is_coarse: Bool,
) with scenarios {
  with_tool(() => {
    times = offsets.map(
      offset => 1_799_229_590_000_000_000 + if is_coarse { Int(offset) << 40 } else { offset }
    )
    write_file("api", times.map(nanos => "{nanos}\n").join(""))
    lags = List.filled_by(times.size, at => (times[..at].max() else times[at]) - times[at])
    report = run_command("--measure api --format api=unix").stdout
    if lags.max() is some(ns) and ns > 0 and lags.find(ns) is some(at) {
      expect report.contains("  worst lag: {time.NanoDuration { ns }}, at line {at + 1}\n")
    } else {
      expect report.contains(", in order\n")
    }
  })
}

test "an ordered log spills nothing, even with no memory and no disk" (seconds: List<Second>)
    with scenarios {
  with_tool(() => {
    write_log("api", seconds.sorted())
    scenarios.main_host().edit_disk((edit disk) => { disk.free_bytes = 0 })
    ran = run_command("api --memory 0")
    expect ran.exit_code == 0 and ran.stdout.count("\n") == seconds.size
    expect ran.stderr.ends_with("in order\n  window: 0 B\n  spilled: 0\n")
  })
}

test "local disorder is repaired, and only the very late entry is spilled" with scenarios {
  with_tool(() => {
    swapped_pairs = List.filled_by(200, i => (i ^ 1) + 1)
    write_log("api", swapped_pairs + [0])
    ran = run_command("api --memory 4K")
    expect ran.stderr.ends_with("  window: 150 B\n  spilled: 1\n")
    expect ran.stdout.starts_with("2027-01-06T10:00:00.000000000Z\tapi:201\t")
  })
}

test "a log that's ordered only once it's corrected spills nothing" with scenarios {
  with_tool(() => {
    write_log("api", [30, 31, 2, 3])
    expect run_command("api --memory 0").stderr.ends_with("spilled: 2\n")
    expect run_command("api --memory 0 --clock api:3-=30s").stderr.ends_with("spilled: 0\n")
  })
}

test "the entries after a burst from the future spill, unless its lines are corrected"
    with scenarios {
  with_tool(() => {
    write_log("api", [1, 2] + List.filled(10, 3003) + List.filled(30, 4))
    expect run_command("api --memory 1K").stderr.ends_with("spilled: 30\n")
    expect run_command("api --memory 1K --clock api:3-12=-50m").stderr.ends_with("spilled: 0\n")
  })
}
