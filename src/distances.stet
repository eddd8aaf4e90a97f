// Defines how far an entry strays, for the claims about which entries spill.
import ./entries
import ./instant { Instant }
import ./spans { Spans }

// All that matters of an entry here.
pub data Item { time: Instant, text_size: Size }

pub spec fn Item.weight(self) -> Int { @text_size + entries.overhead_bytes }

pub spec fn items_of(spans: Spans) -> [Item] {
  range_list(0, spans.count()).map(at => item_at(spans, at))
}

pub spec fn item_at(spans: Spans, at: Int) -> Item {
  if not (0 <= at < spans.count()) { return Item { time: Instant { micros: 0 }, text_size: 0 } }
  time = Instant { micros: spans.micros[at], nanos: spans.nanos[at] }
  Item { time, text_size: max(spans.starts[at + 1] - spans.starts[at], 0) }
}

pub spec fn weight_after(items: [Item], time: Instant) -> Int {
  items.sum(item => if time.is_before(item.time) { item.weight() } else { 0 })
}

// A log's entries, block by block.
pub data Outline { blocks: List<List<Item>> }

pub spec fn Outline.block(self, number: Int) -> [Item] { @blocks.get(number) else [] }

// The entries above a block.
pub spec fn Outline.above(self, number: Int) -> [Item] {
  range_list(0, number).flat_map(each => @block(each))
}

// An entry strays as far as the weight of the entries above it that have later times.
pub spec fn Outline.distance(self, number: Int, at: Int) -> Int {
  block = @block(number)
  if not (0 <= at < block.size) { return 0 }
  weight_after(@above(number) + block[..at], block[at].time)
}

// In an ordered log nothing strays at all, so no window is too small for it.
pub proof fn order_means_no_distance(log: Outline, number: Int, at: Int) {
  require log.above(log.blocks.size).sorted((a, b) => a.time.is_before(b.time))
  claim log.distance(number, at) == 0

  if 0 <= at < log.block(number).size {
    spec (above, all) = (log.above(number) + log.block(number)[..at], log.above(log.blocks.size))
    above_grows(log, number + 1, log.blocks.size)
    prove all[..above.size] == above and all[above.size] == log.block(number)[at]
  }
}

proof fn above_grows(log: Outline, from: Int, to: Int) {
  require 0 <= from <= to
  claim log.above(from).is_prefix_of(log.above(to))

  if from < to { above_grows(log, from, to - 1) }
}
