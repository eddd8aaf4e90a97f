// Writes the timeline. Each entry is TIME, a tab, LOG:LINE, a tab, and then its original text.
import io
import ./entries { Entry }
import ./instant

const flush_bytes = 1 << 16

// Writes the entries that `next` returns. `names` has the name of each source.
pub fn write<E>(names: [Text], next: fn() -> Entry? fails E, add: fn([u8]) fails io.Error) {
  var printer = instant.Printer.new(), output = List<u8>()
  while next() is some(entry) {
    append_entry(entry, names[entry.key.source], edit printer, edit output)
    if output.size >= flush_bytes {
      add(output)
      output.clear()
    }
  }

  add(output)
}

fn append_entry(entry: Entry, name: Str, edit printer: instant.Printer, edit output: List<u8>) {
  printer.print(entry.key.time, edit output)
  output.push('\t')
  output.extend(name)
  output.push(':')
  output.extend_number(entry.key.line, 10)
  output.push('\t')
  output.extend(entry.text)
  if entry.text.last() != '\n' { output.push('\n') }
}
