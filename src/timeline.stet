// Writes the timeline. Each entry is TIME, a tab, LOG:LINE, a tab, and then its original text. A
// clock jump is a line of its own just above its entry, with "jump" in place of LOG:LINE.
import io
import time
import ./entries { Entry }
import ./instant

const flush_bytes = 1 << 16

// Writes the entries that `next` returns, and returns how many there were. `names` has the name of
// each source.
pub fn write<E>(names: [Text], next: fn() -> Entry? fails E, add: fn([u8]) fails io.Error) -> Size {
  var printer = instant.Printer.new(), output = List<u8>(), count = 0
  while next() is some(entry) {
    name = names[entry.key.source]
    if entry.jump != 0s { append_jump(entry, name, edit printer, edit output) }
    append_entry(entry, name, edit printer, edit output)
    count += 1
    if output.size >= flush_bytes {
      add(output)
      output.clear()
    }
  }

  add(output)
  count
}

fn append_entry(entry: Entry, name: Str, edit printer: instant.Printer, edit output: List<u8>) {
  printer.print(entry.key.time, edit output)
  output.push('\t')
  output.extend(name)
  output.push(':')
  output.extend_number(entry.key.line, 10)
  output.push('\t')
  output.extend(entry.text)
  if entry.text.last() != '\n' { output.push('\n') }
}

fn append_jump(entry: Entry, name: Str, edit printer: instant.Printer, edit output: List<u8>) {
  amount = time.format_duration(entry.jump.abs())
  how = if entry.jump < 0s { "back {amount}" } else { "forward {amount}, or the log was silent" }
  printer.print(entry.key.time, edit output)
  output.extend("\tjump\t{name}:{entry.key.line}: the clock seems to have jumped {how}\n")
}
