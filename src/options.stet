// The command line.
import cli
import settings

// Writes the entries of logs that are almost in time order as one ordered timeline.
pub data Options {
  logs: Logs,
  out: cli.File?,  // write the timeline to this file, in place of standard output
  memory: Memory = Memory { bytes: 64 << 20 },  // what the windows and the side sort may hold
  measure: Bool,  // only print how disordered each log is
  quiet: Bool,  // don't describe the logs on standard error
} where not measure or out is none, "--measure writes no timeline, so it takes no --out"

pub Options is cli.Cli {
  logs as "LOG", out as "-o --out FILE", memory as "-m --memory SIZE", quiet as "-q --quiet"
}

pub type Logs = List<cli.File> where it.size > 0

pub data Memory { bytes: Size }

pub Memory is Shown {
  fn text(self) -> Text {
    if @bytes % (1 << 20) == 0 { "{@bytes >> 20}M" } else { "{@bytes}" }
  }
}

pub Memory is FromText {
  misfit = "must be a size, such as 500K or 64M"

  fn read(text: Str) -> Memory? {
    Memory { bytes: try Size.of(try settings.SizeBase.binary.parse_size(text)) }
  }
}
