// straighten [OPTIONS] LOG...
//
// Exits with 2 for a mistake on the command line, and with 1 for any other failure.
import cli
import io
import system
import ./logs { Log }
import ./options { Options }
import ./passes
import ./side_sort { SideSort }

type Misuse { message: Text }

fn open_logs(given: Options) -> List<Log> {
  var sources = List<Log>()
  for index, file in given.logs {
    log = logs.open(file.path(), file.text(), index)
    if sources.first_where(earlier => earlier.is_same_file(log)) is some(earlier) {
      fail Misuse { message: "{earlier.name} and {log.name} are the same log" }
    }

    if given.out is some(out) and io.is_same_file(out.path(), file.path()) {
      fail Misuse { message: "--out would overwrite {log.name}" }
    }

    sources.push(log)
  }

  sources
}

fn run(given: Options) {
  sources = open_logs(given)
  share = given.memory.bytes / (sources.size + 1)
  var side = SideSort.new(share)
  for log in sources { _ = passes.spill_stragglers(log, share, edit side) }
  io.save_or_print(given.out?.path(), add => {
    passes.write_timeline(sources, List.filled(sources.size, share), side.finish(), add)
  })
}

fn main() -> u8 {
  given = cli.read<Options>("straighten") catch e { return cli.report(e) }
  run(given) catch failure {
    return match failure {
      Misuse(e) => report_failure(2, e.message)
      io.Error(e) => report_failure(1, e.unquoted())
      logs.Unusable(e) => report_failure(1, "{e}")
    }
  }

  0
}

fn report_failure(exit_code: u8, message: Str) -> u8 {
  io.report(exit_code, "straighten: {system.unquoted_line(message)}")
}
