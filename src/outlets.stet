// Sends out the slices' bytes in order, whichever cores they come from.
import io
import queue
import sockets
import ./ledgers { Ledger }
import ./turns { Turns }

// The slice that has this turn may write. It passes on the ledger of what has been written.
pub locked port Output = Turns<Ledger>

// Only the core that opened --out can write to it, so the others send it their bytes. It returns
// each list to be filled again.
pub type Mail { sent: queue.Queue<List<u8>>, returned: List<List<u8>> = [] }

pub fn Mail.new() -> Mail { Mail { sent: queue.Queue<List<u8>>.new(1) } }

pub fn Mail.handle(edit self, take request: queue.Request<List<u8>>) -> queue.Response<List<u8>> {
  @sent.handle(request)
}

pub fn Mail.give_back(edit self, take used: List<u8>) { @returned.push(used) }

pub fn Mail.borrow(edit self) -> List<u8> { @returned.pop() else [] }

pub locked port Outbox = Mail { handle, give_back, borrow }

fn outbox(take request: queue.Request<List<u8>>) -> queue.Response<List<u8>> {
  Outbox.handle(request)
}

fn post(bytes: [u8]) {
  var list = Outbox.borrow()
  list.clear()
  list.extend(bytes)
  if not queue.put(outbox, list) { fail turns.Canceled {} }
}

// Saves what's sent to the outbox, all or nothing.
pub fn save_outbox(out: Path?) {
  io.save_or_print(
    out,
    add => loop {
      match take queue.pop(outbox) {
        :ok(bytes) => {
          add(bytes)
          Outbox.give_back(bytes)
        }
        :done => return
        :not_yet => fail turns.Canceled {}
      }
    },
  )
}

// Before a signal ends the program, it cancels a save, which then removes its unfinished file. A
// pipe has no such file, and a write to one can't always be canceled.
pub fn clean_up_at_signal<E>(out: Path?, write: fn() fails E) {
  path = out else return write()
  if io.stat(path) is some(stat) and stat.kind is not :file { return write() }
  (_, received) = sockets.until_signal([:int, :term, :hup], 5s, write)
  if received is some(signal) { Signals.exit_with_signal(signal) }
}

// What the whole timeline should have, and whether it goes to the outbox or to standard output.
pub data Target { slice_count: Size, entry_count: Size, has_outbox: Bool }

// Ends a timeline that has these entries.
pub fn Target.finish(self, written: Ledger) {
  claim written.keys.size == @entry_count

  if written.count != @entry_count {
    panic("the timeline should have as many entries as the logs")
  }

  queue.close(outbox)
}

// One slice's way out. Once it has its turn, `earlier` has the entries that came before it.
pub unique type Outlet { target: Target, slice: Size, earlier: Ledger? = none }

pub fn Outlet.new(target: Target, slice: Size) -> Outlet { Outlet { target, slice } }

// Takes the slice's turn if it has come, and returns whether it has.
pub fn Outlet.is_due(edit self) -> Bool {
  if @earlier is none { @earlier = Output.try_take(@slice) }
  @earlier is not none
}

// Waits for the slice's turn, and sends some of its bytes.
pub fn Outlet.send(edit self, bytes: [u8]) {
  if @earlier is none { @earlier = turns.wait(Output, @slice) }
  if @target.has_outbox { post(bytes) } else { io.with_stdout(add => add(bytes)) }
}

// Sends the last bytes of a slice that had these entries, and ends its turn.
pub fn Outlet.close(take self, bytes: [u8], ledger: Ledger) {
  @send(bytes)
  var written = @earlier else panic("sending takes the turn")
  written.append(ledger)
  if @slice + 1 == @target.slice_count { @target.finish(written) }
  Output.pass(written)
}
