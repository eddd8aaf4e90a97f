// Logs that are empty or can't be used, and --out.
import server/scenarios { CommandResult, check_all_or_nothing, read_file, run_command, write_file }
import ../main { failure, misuse, with_busy_cores, with_tool, write_log }

test "a log that can't be used is named" with scenarios {
  with_tool(() => {
    write_file("prose", "no times here\n")
    expect run_command("gone") == failure("gone: no such file or folder")
    expect run_command("prose") == failure("prose: no line has a timestamp in the expected format")
  })
}

test "a log is never overwritten, or taken twice" with scenarios {
  with_tool(() => {
    write_file("api", "2027-01-06T10:00:00Z up\n")
    expect run_command("api -o ./api") == misuse("--out would overwrite api")
    expect run_command("api ./api") == misuse("api and ./api are the same log")
    expect read_file("api") == "2027-01-06T10:00:00Z up\n"
  })
}

test "empty logs make an empty timeline" with scenarios {
  with_tool(() => {
    write_file("api", "")
    write_file("timeline", "old\n")
    expect run_command("api --quiet") == CommandResult {}
    expect run_command("api --quiet --out timeline") == CommandResult {}
    expect read_file("timeline") == ""
  })
}

test "whatever fails, --out has the old timeline or all of the new one" with scenarios {
  with_tool(() => {
    write_file("api", "2027-01-06T10:00:01Z second\n2027-01-06T10:00:00Z first\n")
    write_file("timeline", "old\n")
    check_all_or_nothing("api --memory 0 --out timeline")
  })
}

test "--out is all or nothing on several cores" with scenarios {
  with_busy_cores(() => {
    write_log("api", [2, 1, 3, 4])
    write_file("timeline", "old\n")
    check_all_or_nothing("api --out timeline")
  })
}
