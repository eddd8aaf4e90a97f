// Notes of clock jumps.
import server/scenarios { CommandResult, run_command, write_file }
import ../main { timeline_of, times_and_sources, with_tool, write_log }

// Returns the timeline's jump notes, without their times.
fn notes_in(arguments: Str) -> List<Text> {
  timeline_of(arguments).lines().filter_map(row => row.cut_text("\tjump\t").1.map(note => "{note}"))
}

// The clock goes back five minutes after line `last_right`, and line `late` is `lag` seconds late.
fn write_set_back(count: Size, gap: Int, last_right: Size, late: Size, lag: Int) {
  var text = ""
  for line in 1..=count {
    seconds = 1_800_000_000 + gap * line - 300 * Int(line > last_right)
    text.add(if line == late { "{seconds - lag} late\n" } else { "{seconds} ok\n" })
  }

  write_file("j.log", text)
}

test "a jump is noted above its entry, even if that's spilled" with scenarios {
  with_tool(() => {
    write_log("api", [300, 301, 1, 2, 122, 123])
    expected = """
      2027-01-06T10:00:01.000000000Z\tjump\tapi:3: the clock seems to have jumped back 5m0s
      2027-01-06T10:00:01.000000000Z\tapi:3\t2027-01-06T10:00:01 x
      2027-01-06T10:00:02.000000000Z\tapi:4\t2027-01-06T10:00:02 x
      2027-01-06T10:02:02.000000000Z\tjump\tapi:5: the clock seems to have jumped forward 2m0s, or the log was silent
      2027-01-06T10:02:02.000000000Z\tapi:5\t2027-01-06T10:02:02 x
      2027-01-06T10:02:03.000000000Z\tapi:6\t2027-01-06T10:02:03 x
      2027-01-06T10:05:00.000000000Z\tapi:1\t2027-01-06T10:05:00 x
      2027-01-06T10:05:01.000000000Z\tapi:2\t2027-01-06T10:05:01 x

      """
    for memory in ["0", "1M"] {
      ran = run_command("api --memory {memory}")
      expect ran.stdout == expected
      expect ran.stderr.contains("  clock jumps: 2\n")
    }
  })
}

test "a jump isn't noted if it's corrected, or under --jump" with scenarios {
  with_tool(() => {
    write_log("api", [300, 301, 1, 2])
    expect run_command("api --jump 5m").stdout.count("\n") == 5
    expect run_command("api --jump 6m").stdout.count("\n") == 4
    expect run_command("api --clock api:3-=5m").stdout.count("\n") == 4
    expect run_command("api --jump 0s").exit_code == 2
  })
}

test "one late entry doesn't erase the note for a clock that was set back" with scenarios {
  with_tool(() => {
    (late, lag) = each((0, 0), (900, 180), (1800, 900))
    write_set_back(3600, gap: 1, last_right: 600, late, lag)
    expect notes_in("j.log --format j.log=unix")
      == ["j.log:601: the clock seems to have jumped back 4m59s"]
  })
}

test "a late entry that --match keeps doesn't erase the note for a clock that was set back"
    with scenarios {
  with_tool(() => {
    (count, late, lag, entry) = each(
      (120, 79, 180, "2027-01-15T07:58:35.000000000Z\tj.log:79\t1799999915 late\n"),
      (280, 260, 900, "2027-01-15T08:01:40.000000000Z\tj.log:260\t1800000100 late\n"),
    )
    write_set_back(count, gap: 5, last_right: 20, late, lag)
    note = "j.log:21: the clock seems to have jumped back 4m55s"
    expect run_command("-q j.log --format j.log=unix --match late")
      == CommandResult { stdout: "2027-01-15T07:56:45.000000000Z\tjump\t{note}\n{entry}" }
  })
}

test "a clock that's set back in a quiet log is noted" with scenarios {
  with_tool(() => {
    write_log("c.log", [20, 30, 40, 50, 0, 10, 20, 30, 40, 50, 60, 70], unit: 1m)
    note = "c.log:5: the clock seems to have jumped back 50m0s"
    expect notes_in("c.log --jump 15m") == [note]
    expect notes_in("c.log").filter(each => not each.contains("forward 10m0s, or")) == [note]
  })
}

test "buffered entries in a quiet log aren't noted as jumps" with scenarios {
  with_tool(() => {
    write_log("c.log", [0, 10, 20, 30, 40, 50, 1, 2, 60, 70, 80, 90], unit: 1m)
    expect notes_in("c.log --jump 15m") == []
  })
}

test "a late first entry, a late last one and one from the future get no notes" with scenarios {
  with_tool(() => {
    write_log("a.log", [-3600, 0, 1, 2, 7200, 3, 4, -1800])
    expect times_and_sources("a.log") == [
      "09:00:00 a.log:1",
      "09:30:00 a.log:8",
      "10:00:00 a.log:2",
      "10:00:01 a.log:3",
      "10:00:02 a.log:4",
      "10:00:03 a.log:6",
      "10:00:04 a.log:7",
      "12:00:00 a.log:5",
    ]
  })
}

test "a short burst isn't noted as jumps, even with a long trace and large steps" with scenarios {
  with_tool(() => {
    trace = List.filled_by(120, i => "  at orders.Store.save(Store.java:{100 + i})\n").join("")
    before: List<Text> = ["2027-01-06T10:00:00Z one\n", "2027-01-06T10:00:01Z two\n"]
    burst = ["2027-01-06T12:00:00Z early\n{trace}"]
      + List.filled_by(5, i => "2027-01-06T12:{(2 + 2 * i).zero_pad(2)}:00Z early\n")
    after: List<Text> = ["2027-01-06T10:00:02Z three\n", "2027-01-06T10:00:03Z four\n"]
    write_file("api", (before + burst + after).join(""))

    var expected = ""
    lines = [1, 2, 129, 130, 3, 124, 125, 126, 127, 128]
    for index, text in before + after + burst {
      expected.add("{text[..19]}.000000000Z\tapi:{lines[index]}\t{text}")
    }

    expect run_command("api --quiet") == CommandResult { stdout: expected }
  })
}
