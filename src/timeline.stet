// Writes the timeline. Each entry is TIME, a tab, LOG:LINE, a tab, and then its original text. A
// clock jump is a line of its own just above its entry, with "jump" in place of LOG:LINE.
import time
import ./entries { Key }
import ./instant
import ./ordering { Order }

// Gathers output, and passes it to `emit` whenever it has `limit` bytes.
pub type Writer { names: [Text], limit: Size, printer: instant.Printer, output: List<u8> = [] }

// `names` has the name of each source.
pub fn Writer.new(names: [Text], limit: Size) -> Writer {
  Writer { names, limit, printer: instant.Printer.new() }
}

// Writes the entries that have these tickets.
pub fn Writer.add_all<E>(edit self, order: Order, tickets: [u64], emit: fn([u8]) fails E) {
  for ticket in tickets {
    piece = order.pieces[order.piece_of(ticket)]
    span = piece.spans[order.span_of(ticket)]
    @add(piece.key(span), piece.text[span.start..span.end], piece.jump(span), emit)
  }
}

pub fn Writer.add<E>(edit self, key: Key, text: [u8], jump: Duration, emit: fn([u8]) fails E) {
  name = @names[key.source]
  if jump != 0s {
    amount = time.format_duration(jump.abs())
    how = if jump < 0s { "back {amount}" } else { "forward {amount}, or the log was silent" }
    @printer.print(key.time, edit @output)
    @output.extend("\tjump\t{name}:{key.line}: the clock seems to have jumped {how}\n")
  }

  @printer.print(key.time, edit @output)
  @output.push('\t')
  @output.extend(name)
  @output.push(':')
  @output.extend_number(key.line, 10)
  @output.push('\t')
  @output.extend(text)
  if text.last() != '\n' { @output.push('\n') }
  if @output.size >= @limit { @flush(emit) }
}

pub fn Writer.flush<E>(edit self, emit: fn([u8]) fails E) {
  emit(@output)
  @output.clear()
}
