// straighten [OPTIONS] LOG...
//
// Exits with 2 for a mistake on the command line, and with 1 for any other failure.
import cli
import cores
import io
import system
import ./blocks { Index }
import ./logs { Log }
import ./options { Misuse, Options }
import ./report
import ./sharing
import ./stragglers
import ./surveys { Survey }
import ./weaving

fn open_logs(given: Options) -> List<Log> {
  settings = given.log_settings()
  var sources = List<Log>()
  for index, file in given.logs {
    log = logs.open(file.path(), file.text(), index, settings[index])
    if sources.first_where(earlier => earlier.is_same_file(log)) is some(earlier) {
      fail Misuse { message: "{earlier.name} and {log.name} are the same log" }
    }

    if given.out is some(out) and io.is_same_file(out.path(), file.path()) {
      fail Misuse { message: "--out would overwrite {log.name}" }
    }

    sources.push(log)
  }

  sources
}

// How finely the work is divided, which changes nothing that's written.
type Grain { cores: Size, block_bytes: Size = 32 << 10 }

// A slice fits in a core's own cache, unless the logs are so long that their blocks have grown.
fn Grain.slice_weight(self, indexes: [Index]) -> Size {
  largest = indexes.map(index => index.block_bytes(@block_bytes)).max() else 0
  max(32 * @block_bytes, 4 * largest)
}

fn run(given: Options, grain: Grain) {
  search = given.search()
  sources = open_logs(given)
  var measured = List<Survey>(), indexes = List<Index>()
  for (survey, index) in take cores.map(sources, log => surveys.survey(log, grain.block_bytes)) {
    measured.push(survey)
    indexes.push(index)
  }

  shares = sharing.share(measured, given.memory.bytes)
  if given.measure {
    return io.with_stdout(
      add => for index, log in sources {
        add("{report.describe(log.name, measured[index], shares.windows[index])}\n")
      }
    )
  }

  var spilled = stragglers.spill(sources, measured, edit indexes, shares.windows, shares.side_sort)
  if not given.quiet {
    for index, log in sources {
      io.print_error(report.describe(log.name, measured[index], shares.windows[index]))
      io.print_error(report.describe_spills(spilled.counts[index]))
    }
  }

  job = weaving.Job {
    sources,
    indexes,
    entry_count: measured.sum(survey => survey.entry_count),
    capacities: shares.windows,
    cores: grain.cores,
    slice_weight: grain.slice_weight(indexes),
    search,
    out: given.out?.path(),
  }

  weaving.write_timeline(job, spilled.side.finish())
}

fn main() -> u8 { straighten(Grain { cores: cores.count() }) }

fn straighten(grain: Grain) -> u8 {
  given = cli.read<Options>("straighten") catch e { return cli.report(e) }
  run(given, grain) catch failure {
    return match failure {
      Misuse(e) => report_failure(2, e.message)
      io.Error(e) => report_failure(1, e.unquoted())
      logs.Unusable(e) => report_failure(1, "{e}")
    }
  }

  0
}

fn report_failure(exit_code: u8, message: Str) -> u8 {
  io.report(exit_code, "straighten: {system.unquoted_line(message)}")
}
