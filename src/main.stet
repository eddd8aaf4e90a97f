// straighten [OPTIONS] LOG...
import cli
import io
import system
import ./logs
import ./timeline

// Lists a log's entries.
data Options { log: cli.File }

Options is cli.Cli { log as "LOG" }

fn run(options: Options) {
  log = logs.open(options.log.path(), options.log.text(), 0)
  var reader = log.reader()
  io.with_stdout(add => timeline.write([log.name], () => reader.next_entry(), add))
}

fn main() -> u8 {
  options = cli.read<Options>("straighten") catch e { return cli.report(e) }
  run(options) catch failure {
    return match failure {
      io.Error(e) => report_failure(e.unquoted())
      logs.Unusable(e) => report_failure("{e}")
    }
  }

  0
}

fn report_failure(message: Str) -> u8 {
  io.report(1, "straighten: {system.unquoted_line(message)}")
}
