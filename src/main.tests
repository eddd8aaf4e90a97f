// These tests run the real main on a simulated machine, and are about the timeline as a whole.
// Those in src/command/ take one subject each, and share the helpers at the top of this file.
import random
import shlex
import time
import server/scenarios { CommandResult, read_file, run_command, write_file }
import ./entries { Entry }
import ./incidents
import ./plain

pub fn with_tool(scene: fn()) { scenarios.run(main, autostart: false, scene) }

// Small blocks make a short log act like a long one.
pub type BlockBits = Int where 0 <= it <= 15

pub fn with_drawn_grain(seed: u16, bits: BlockBits, scene: fn()) {
  grain = Grain { cores: 1 + seed % 4, block_bytes: 1 << bits }
  scenarios.run(() => straighten(grain), autostart: false, scene)
}

// Each entry is a block, and each slice has one, so three cores are busy at once.
pub fn with_busy_cores(scene: fn()) {
  scenarios.run(() => straighten(Grain { cores: 3, block_bytes: 1 }), autostart: false, scene)
}

pub fn failure(message: Str) -> CommandResult {
  CommandResult { exit_code: 1, stderr: "straighten: {message}\n" }
}

pub fn misuse(message: Str) -> CommandResult { CommandResult { ..failure(message), exit_code: 2 } }

// Writes a log with an entry at each of these times past 10:00. Each entry weighs 150 bytes.
pub fn write_log(name: Str, times: [Int], unit: Duration = 1s) {
  ten = time.parse("2027-01-06T10:00:00Z") else panic("it's a time")
  write_file(name, times.map(at => "{time.format_ms(ten + at * unit)[..19]} x\n").join(""))
}

// Returns what a run that has to succeed prints.
pub fn timeline_of(arguments: Str) -> Text {
  ran = run_command(arguments)
  expect ran.exit_code == 0
  ran.stdout
}

// Shortens each line of the timeline to its time and its source, as in "10:00:01.5 api:2". The date
// is left out if it's 2027-01-06, and the later lines of an entry are left as they are.
pub fn times_and_sources(arguments: Str) -> List<Text> {
  timeline_of(arguments).lines().map(row => {
    [stamp, source, ..] = row.split('\t').list() else return "{row}"
    fraction = stamp[19..29].trim_end_chars("0").trim_suffix(".")
    "{stamp[..19].trim_prefix("2027-01-06T")}{fraction} {source}"
  })
}

test "an entry has its time, its source and all of its lines" with scenarios {
  with_tool(() => {
    write_file("api", "2027-01-06 11:00:00+01:00 crash\r\n  at main")
    expect run_command("api").stdout
      == "2027-01-06T10:00:00.000000000Z\tapi:1\t2027-01-06 11:00:00+01:00 crash\r\n  at main\n"
  })
}

test "ties go by log and line, and headings and line endings are kept" with scenarios {
  with_tool(() => {
    failed = "2027-01-06T10:00:02Z failed\r\n  at save\r\n\r\n"
    write_file("web.log", "# started\r\n{failed}2027-01-06T10:00:01Z late\r\n")
    write_file("api.log", "2027-01-06T11:00:01+01:00 tie\n2027-01-06T10:00:02Z no newline")
    expected = [
      "2027-01-06T10:00:01.000000000Z\tweb.log:5\t2027-01-06T10:00:01Z late\r\n",
      "2027-01-06T10:00:01.000000000Z\tapi.log:1\t2027-01-06T11:00:01+01:00 tie\n",
      "2027-01-06T10:00:02.000000000Z\tweb.log:1\t# started\r\n",
      "2027-01-06T10:00:02.000000000Z\tweb.log:2\t{failed}",
      "2027-01-06T10:00:02.000000000Z\tapi.log:2\t2027-01-06T10:00:02Z no newline\n",
    ]
    expect run_command("-q web.log api.log") == CommandResult { stdout: expected.join("") }
  })
}

test "cores that run at the same time write the same timeline" with scenarios {
  with_busy_cores(() => {
    write_log("api", [3, 2, 5, 9, 6, 7, 8, 1])
    write_log("db", [2, 4, 4, 6])
    expected = run_command("api db").stdout
    expect expected.count("\n") == 12
    simulate(only: [], () => {
      expect run_command("api db --quiet --memory 600") == CommandResult { stdout: expected }
      expect run_command("api db --memory 600 --out timeline").exit_code == 0
    })

    expect read_file("timeline") == expected
  })
}

test "cores that run at the same time keep the same entries for --match" with scenarios {
  with_busy_cores(() => {
    write_log("api", [3, 2, 5, 9, 6, 7, 8, 1])
    write_log("db", [2, 4, 4, 6])
    expected = """
      2027-01-06T10:00:01.000000000Z\tapi:8\t2027-01-06T10:00:01 x
      2027-01-06T10:00:06.000000000Z\tapi:5\t2027-01-06T10:00:06 x
      2027-01-06T10:00:06.000000000Z\tdb:4\t2027-01-06T10:00:06 x

      """
    command = "api db --quiet --memory 600 --match :01 --match :06"
    simulate(only: [], () => {
      expect run_command(command) == CommandResult { stdout: expected }
      expect run_command("{command} --out timeline") == CommandResult {}
    })

    expect read_file("timeline") == expected
  })
}

table Body  | text: Str {
  bare      | "\n"
  windows   | " ok\r\n"
  multiline | " crash\n  at 2027-01-06T10:00:00Z\n\ncaused by: é\n"
}

// There are few times and few logs, so that ties are common.
type Second = Int where 0 <= it <= 9
type Name = c | b | a
data Written { log: Name, second: Second, has_nanosecond: Bool, body: Body }
type Budget = Int where 0 <= it <= 4000

fn Written.stamp(self, shift: Int = 0) -> Text {
  "2027-01-06T10:00:{30 + @second + shift}.00000000{Int(@has_nanosecond)}Z"
}

type Shift = Int where -5 <= it <= 5
type LineCount = Int where 1 <= it <= 12
data Correction { log: Name, first: LineCount, count: LineCount, shift: Shift }
type Clocks = List<Correction> where it.size <= 4

fn Correction.covers(self, log: Name, line: Int) -> Bool {
  @log == log and @first <= line < @first + @count
}

fn Correction.option(self) -> Text {
  " --clock {@log.name}:{@first}-{@first + @count - 1}={@shift}s"
}

// The spec, done the plain way: list the entries by source position, and sort them stably by time.
test "the timeline is a plain sort's, whatever the memory" (
  all: List<Written>,
  clocks: Clocks,
  memory: Budget,
) with scenarios {
  with_tool(() => {
    var rows = List<(Text, Text)>()
    for log in Name.all {
      var contents = ""
      for written in all.filter(each => each.log == log) {
        text = "{written.stamp()}{written.body.text}"
        line = contents.count("\n") + 1
        shift = clocks.filter(clock => clock.covers(log, line)).sum(clock => clock.shift)
        rows.push((written.stamp(shift), "{log.name}:{line}\t{text}"))
        contents += text
      }

      write_file(log.name, contents)
    }

    expected = rows.sorted_by(row => row.0[..]).map(((time, rest)) => "{time}\t{rest}").join("")
    corrections = clocks.map(clock => clock.option()).join("")
    expect run_command("c b a --quiet --memory {memory}{corrections}")
      == CommandResult { stdout: expected }
  })
}

test "the timeline and the report are the plain version's" (seed: u16, bits: BlockBits)
    with scenarios {
  with_drawn_grain(seed, bits, () => {
    var rng = random.new(seed)
    names: List<Text> = ["a", "bb", "c".repeat(70)].first_items(1 + rng.below(3))
    memory = rng.below(1 << rng.below(18))
    var arguments = "--memory {memory}", all = List<List<Entry>>(), contents = ""
    for source, name in names {
      sample = incidents.any_log(rng.below(400), edit rng)
      write_file(name, sample.text)
      arguments += " {name}{sample.options(name)}"
      all.push(plain.entries_of(sample.text, source, sample.settings))
      contents += sample.text
    }

    description = plain.description(names, all, memory)
    expect run_command(arguments) == CommandResult {
      stdout: plain.timeline(names, all.flatten()).into_text_lossy(),
      stderr: description,
    }

    texts = List.filled_by(1 + rng.below(3), _ => incidents.any_text(contents, edit rng))
    for text in texts { arguments += " {shlex.join(["--match", text])}" }
    expect run_command(arguments) == CommandResult {
      stdout: plain.timeline(names, all.flatten(), texts).into_text_lossy(),
      stderr: description,
    }
  })
}
