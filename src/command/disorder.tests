// How disorder is measured, and which entries spill.
import time
import server/scenarios { CommandResult, run_command, write_file }
import ../main { with_tool, write_log }

test "--measure describes each log, and writes no timeline" with scenarios {
  with_tool(() => {
    write_log("api", [10, 12, 11] + List.filled(20, 30) + [5])
    write_log("db", [1])
    expected = """
      api: 24 entries, 2 out of order
        worst lag: 25s, at line 24
        straying up to 150 B: 1
        straying up to 3.4 KiB: 1
        window: 3.4 KiB
      db: 1 entry, in order
        window: 0 B

      """
    expect run_command("--measure api db") == CommandResult { stdout: expected }
    expect run_command("--measure api --out timeline").exit_code == 2
  })
}

test "--measure counts a log's jumps, and describes an empty log" with scenarios {
  with_tool(() => {
    write_log("db.log", [0, 1, 3600, 3601])
    write_file("empty.log", "")
    expected = """
      db.log: 4 entries, in order
        clock jumps: 1
        window: 0 B
      empty.log: 0 entries, in order
        window: 0 B

      """
    expect run_command("--measure db.log empty.log") == CommandResult { stdout: expected }
  })
}

test "the worst lag is measured to the nanosecond" with scenarios {
  with_tool(() => {
    write_file("api", [900, 800, 100].map(nanos => "2027-01-06T10:00:00.000000{nanos}Z\n").join(""))
    expect run_command("--measure api").stdout.contains("  worst lag: 800ns, at line 3\n")
  })
}

// This shares no arithmetic with the program, as the plain version does.
test "the worst lag is the furthest that an entry is behind one above it" (
  offsets: List<u16>,
  is_coarse: Bool,
) with scenarios {
  with_tool(() => {
    times = offsets.map(
      offset => 1_799_229_590_000_000_000 + if is_coarse { Int(offset) << 40 } else { offset }
    )
    write_file("api", times.map(nanos => "{nanos}\n").join(""))
    lags = List.filled_by(times.size, at => (times[..at].max() else times[at]) - times[at])
    report = run_command("--measure api --format api=unix").stdout
    if lags.max() is some(ns) and ns > 0 and lags.find(ns) is some(at) {
      expect report.contains("  worst lag: {time.NanoDuration { ns }}, at line {at + 1}\n")
    } else {
      expect report.contains(", in order\n")
    }
  })
}

type Second = Int where 0 <= it <= 9

test "an ordered log spills nothing, even with no memory and no disk" (seconds: List<Second>)
    with scenarios {
  with_tool(() => {
    write_log("api", seconds.sorted())
    scenarios.main_host().edit_disk((edit disk) => { disk.free_bytes = 0 })
    ran = run_command("api --memory 0")
    expect ran.exit_code == 0 and ran.stdout.count("\n") == seconds.size
    expect ran.stderr.ends_with("in order\n  window: 0 B\n  spilled: 0\n")
  })
}

test "local disorder is repaired, and only the very late entry is spilled" with scenarios {
  with_tool(() => {
    swapped_pairs = List.filled_by(200, i => (i ^ 1) + 1)
    write_log("api", swapped_pairs + [0])
    ran = run_command("api --memory 4K")
    expect ran.stderr.ends_with("  window: 150 B\n  spilled: 1\n")
    expect ran.stdout.starts_with("2027-01-06T10:00:00.000000000Z\tapi:201\t")
  })
}

test "a log that's ordered only once it's corrected spills nothing" with scenarios {
  with_tool(() => {
    write_log("api", [30, 31, 2, 3])
    expect run_command("api --memory 0").stderr.ends_with("spilled: 2\n")
    expect run_command("api --memory 0 --clock api:3-=30s").stderr.ends_with("spilled: 0\n")
  })
}

test "the entries after a burst from the future spill, unless its lines are corrected"
    with scenarios {
  with_tool(() => {
    write_log("api", [1, 2] + List.filled(10, 3003) + List.filled(30, 4))
    expect run_command("api --memory 1K").stderr.ends_with("spilled: 30\n")
    expect run_command("api --memory 1K --clock api:3-12=-50m").stderr.ends_with("spilled: 0\n")
  })
}
