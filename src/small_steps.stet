// A shortcut for the detector, which changes nothing that it finds. Most of a busy log's steps are
// too small to be jumps, so vectors pass over them.
part of jumps

import cpu/simd512
import ./instant { Micros }
import ./spans { Spans }

// Does what `observe` does for each span. `text_offset` is where their text is in the log.
pub fn Detector.observe_all(edit self, spans: Spans, text_offset: Int) {
  var at = 0
  while at < spans.count() {
    @observe(spans.time(at), spans.lines[at], text_offset + spans.starts[at])
    at += 1
    if @is_steady() { at += @pass_small_steps(spans.from(at - 1)) }
  }
}

// Whether no large step is in doubt or held.
fn Detector.is_steady(self) -> Bool {
  if @behind is some(held) and @is_large(@step_to(held).by) { return false }
  @doubts.is_empty() and @ahead is none
}

// Takes in the small steps that follow the first span all at once, and returns how many it took.
// It leaves the last, whose entry may turn out to be a lone stray.
fn Detector.pass_small_steps(edit self, spans: Spans) -> Size {
  // A Duration is clamped at its limit, and near that it matters how the steps are added up.
  if @progress.elapsed.abs() > (1 << 59) * 1us { return 0 }
  count = count_small_steps(spans.micros, @largest_small_step().micros()) - 1
  if count <= 0 { return 0 }
  if @behind.take() is some(held) { @follow(held) }
  @progress.elapsed += spans.time(count).since(spans.time(0))
  @progress.count += count
  @previous = spans.time(count)
  count
}

simd fn count_small_steps(micros: [Micros], limit: Int) -> Size {
  require not micros.is_empty()

  simd512.enable()
  (before, after) = (micros[..micros.size - 1], micros[1..])
  for at in 0..after.size {
    if (after[at] - before[at]).abs() > limit { return at }
  }

  after.size
}
