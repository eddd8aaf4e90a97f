// Logs that are empty or can't be used, and --out.
import server/scenarios { CommandResult, check_all_or_nothing, read_file, run_command, write_file }
import ../main { failure, misuse, with_busy_cores, with_tool, write_log }

test "a log that can't be used is named" with scenarios {
  with_tool(() => {
    write_file("prose", "no times here\n")
    expect run_command("gone") == failure("gone: no such file or folder")
    expect run_command("prose") == failure("prose: no line has a timestamp in the expected format")
  })
}

test "one log in the wrong format stops the run before anything is written" with scenarios {
  with_tool(() => {
    write_file("a.log", "2027-01-06T10:00:00Z up\n")
    write_file("syslog", "Jan  6 10:00:00 web1 up\n")
    expect run_command("a.log syslog")
      == failure("syslog: no line has a timestamp in the expected format")
  })
}

test "a log is never overwritten, or taken twice" with scenarios {
  with_tool(() => {
    write_file("api", "2027-01-06T10:00:00Z up\n")
    expect run_command("api -o ./api") == misuse("--out would overwrite api")
    expect run_command("api ./api") == misuse("api and ./api are the same log")
    expect read_file("api") == "2027-01-06T10:00:00Z up\n"
  })
}

test "empty logs make an empty timeline" with scenarios {
  with_tool(() => {
    write_file("api", "")
    write_file("timeline", "old\n")
    expect run_command("api --quiet") == CommandResult {}
    expect run_command("api --quiet --out timeline") == CommandResult {}
    expect read_file("timeline") == ""
  })
}

test "a timeline that --out wrote can be read as a log" with scenarios {
  with_tool(() => {
    write_file("a.log", "2027-01-06T10:00:02Z b\n2027-01-06T10:00:01Z a\n")
    expect run_command("-q a.log --out timeline") == CommandResult {}
    (one, two) = ("2027-01-06T10:00:01.000000000Z", "2027-01-06T10:00:02.000000000Z")
    expected = """
      {one}\ttimeline:1\t{one}\ta.log:2\t2027-01-06T10:00:01Z a
      {two}\ttimeline:2\t{two}\ta.log:1\t2027-01-06T10:00:02Z b

      """
    expect run_command("-q timeline") == CommandResult { stdout: expected }
  })
}

test "whatever fails, --out has the old timeline or all of the new one" with scenarios {
  with_tool(() => {
    write_file("api", "2027-01-06T10:00:01Z second\n2027-01-06T10:00:00Z first\n")
    write_file("timeline", "old\n")
    check_all_or_nothing("api --memory 0 --out timeline")
  })
}

test "--out is all or nothing on several cores" with scenarios {
  with_busy_cores(() => {
    write_log("api", [2, 1, 3, 4])
    write_file("timeline", "old\n")
    check_all_or_nothing("api --out timeline")
  })
}
