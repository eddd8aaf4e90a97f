// These tests run the real main on a simulated machine.
import server/scenarios { CommandResult, run_command, write_file }

fn with_tool(scene: fn()) { scenarios.run(main, autostart: false, scene) }

fn failure(message: Str) -> CommandResult {
  CommandResult { exit_code: 1, stderr: "straighten: {message}\n" }
}

test "an entry has its time, its source and all of its lines" with scenarios {
  with_tool(() => {
    write_file("api", "2027-01-06 11:00:00+01:00 crash\r\n  at main")
    expect run_command("api").stdout
      == "2027-01-06T10:00:00.000000000Z\tapi:1\t2027-01-06 11:00:00+01:00 crash\r\n  at main\n"
  })
}

test "a log that can't be used is named" with scenarios {
  with_tool(() => {
    write_file("prose", "no times here\n")
    expect run_command("gone") == failure("gone: no such file or folder")
    expect run_command("prose") == failure("prose: no line has a timestamp in the expected format")
  })
}
