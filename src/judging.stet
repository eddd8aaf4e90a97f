// Decides which of a log's entries fit no window.
//
// The result is just as if every entry had gone through a sieve, but a block goes in as one
// item, and is only read if that's not enough to decide.
part proofs/judging

import ./blocks { Index }
import ./distances { Item, Outline, item_at, items_of, weight_after }
import ./entries
import ./instant { Instant }
import ./logs { Log }
import ./sieves { Held, Sieve }
import ./spans { Buffer, Spans }

// `rough` has only whole blocks, as if each one's entries were all at its floor. So it lags behind
// a sieve that takes each entry, and what doesn't fit it is certainly a straggler. `exact` has only
// seen the first `exact_blocks`, until it has to judge an entry. It then takes in the rest whole,
// and opens only those that come to its front.
pub type Judge {
  log: read Log,
  index: read Index,
  exact: Sieve,
  rough: Sieve,
  exact_blocks: Size = 0,
  opened: Buffer = Buffer {},

  // The blocks that were tried, each without what's below its new floor.
  pub readonly judged: List<Held> = [],

  // The claims hold for any outline of the log, as long as it agrees with each block that's read,
  // and with the floor and the weight that the index gives for the others.
  pub readonly outline: ProofOnly<Outline>,
  pub readonly agrees: ProofOnly<Bool> = proof_only(true),
}

// Whether it has rightly taken in the blocks above this one.
pub spec fn Judge.is_at(self, number: Int) -> Bool {
  @exact_blocks <= number and @is_ready(number, @outline.above(@exact_blocks), [])
}

spec fn Judge.is_ready(self, number: Int, above: [Item], spare: [Item]) -> Bool {
  @exact.capacity == @rough.capacity
    and if @agrees {
      is_fair(@rough, @outline, @outline.above(number), [])
        and is_fair(@exact, @outline, above, spare)
        and every whole in @judged { is_honest(@outline, whole) }
    }
}

pub spec fn Judge.capacity(self) -> Int { @rough.capacity }

pub fn Judge.new(log: Log, index: Index, capacity: Size, outline: ProofOnly<Outline>) -> Judge {
  claim result.is_at(0) and result.capacity() == capacity

  Judge { log, index, exact: Sieve.new(capacity), rough: Sieve.new(capacity), outline }
}

// Takes in the next block, which has no stragglers.
pub fn Judge.pass_unread(edit self, number: Size) {
  proved require @is_at(number)
  claim @is_at(number + 1)

  whole = @unread(number)
  pass_roughly(edit @rough, whole, @outline)
}

// Takes in the next block, and returns whether each of its entries is a straggler.
pub fn Judge.try_block(edit self, number: Size, spans: Spans, has_one_at_most: Bool) -> List<Bool> {
  proved require @is_at(number)
  claim if succeeds { @is_at(number + 1) and result.size == spans.count() }

  // A straggler strays further than the window reaches.
  claim if succeeds and @agrees {
    every at, is_late in result {
      if is_late { @outline.distance(number, at) > old @capacity() }
    }
  }

  @agrees = proof_only(@agrees and items_of(spans) == @outline.block(number))

  // Usually just one entry can be a straggler, and it's much too late for there to be any doubt.
  var verdicts = List.filled_by(spans.count(), at => @is_surely_late(spans.time(at)))
  if not (has_one_at_most and verdicts.has(true)) {
    @skip_to(number)
    @try_entries(spans, edit verdicts, proof_only(number))
    @exact_blocks = number + 1
  }

  prove if @agrees {
    every at, is_late in verdicts {
      if is_late { @outline.distance(number, at) > old @capacity() }
    }
  }

  prove @outline.above(number + 1) == @outline.above(number) + @outline.block(number)
  whole = summarize(number, spans, verdicts)
  prove if @agrees { is_honest(@outline, whole) }
  pass_roughly(edit @rough, whole, @outline)
  @judged.push(whole)
  verdicts
}

fn Judge.is_surely_late(self, time: Instant) -> Bool { not @rough.fits(time) }

fn Judge.has_surely_left(self, block: Size) -> Bool {
  @is_surely_late(Instant { micros: @index.blocks[block].latest, nanos: 999 })
}

// Gets ready to try the entries of this block.
fn Judge.skip_to(edit self, block: Size) {
  proved require @is_at(block)
  claim @is_ready(block, @outline.above(block), []) and (old @agrees or not @agrees)

  for number in @exact_blocks..block {
    invariant @is_ready(block, @outline.above(number), []) and (old @agrees or not @agrees)

    proof takes_in(@exact, @outline, @outline.above(number), @outline.block(number))
    if @has_surely_left(number) { continue }
    whole = match @judged.get(@judged.partition_point(each => (each.block else 0) < number)) {
      some(found) if found.block == number => copy found
      else => @unread(number)
    }

    spec before = @exact
    proof takes_in_block(before, @outline, whole, number)
    if not @exact.fits(whole.time) { continue }
    @exact.add(whole)
    proof adds(before, @exact, whole, @outline, @outline.above(number + 1), [])
  }
}

fn Judge.unread(edit self, block: Size) -> Held {
  (floor, weight) = (@index.blocks[block].floor(), @index.weight_of(block))
  @agrees = proof_only(
    @agrees and weight == from_floor(@outline.block(block), floor).sum(entry => entry.weight())
  )
  Held { time: floor, weight, block }
}

fn pass_roughly(edit rough: Sieve, whole: Held, log: ProofOnly<Outline>) {
  proved require whole.block is not none
  claim rough.capacity == old rough.capacity
  claim if whole.block is some(number)
      and is_honest(log, whole)
      and is_fair(old rough, log, log.above(number), []) {
    is_fair(rough, log, log.above(number + 1), [])
  }

  spec number = whole.block else 0
  spec was_fair = is_honest(log, whole) and is_fair(rough, log, log.above(number), [])
  spec above = log.above(number + 1)
  proof takes_in_block(rough, log, whole, number)
  proof forgoes(rough, log, above, stands_for(log, whole))
  if rough.fits(whole.time) {
    rough.add(whole)
    proof adds(old rough, rough, whole, log, above, [])
  }

  while rough.is_overfull() {
    invariant rough.capacity == old rough.capacity
      and if was_fair { is_fair(rough, log, above, []) }

    spec before = rough
    out = rough.release() else panic("it's overfull")
    proof releases(before, rough, out, log, above)
  }
}

// Takes in each entry of a block, unless it's a straggler, and notes whether it is.
fn Judge.try_entries(edit self, spans: Spans, edit verdicts: [Bool], number: ProofOnly<Size>) {
  require verdicts.size == spans.count()
  proved require @is_ready(number, @outline.above(number), [])
  claim if succeeds {
    @is_ready(number, @outline.above(number) + items_of(spans), []) and (old @agrees or not @agrees)
  }

  claim if succeeds and @agrees {
    every at, is_late in verdicts {
      if is_late {
        weight_after(@outline.above(number) + items_of(spans)[..at], spans.time(at)) > @capacity()
      }
    }
  }

  for at in 0..spans.count() {
    invariant @is_ready(number, @outline.above(number) + items_of(spans)[..at], [])
      and (old @agrees or not @agrees)

    spec above = @outline.above(number) + items_of(spans)[..at]
    @make_room(number, proof_only(above))
    entry = held(spans, at)
    spec before = @exact
    proof takes_in(before, @outline, above, [item_at(spans, at)])
    verdicts[at] = not @exact.fits(entry.time)
    if verdicts[at] { continue }
    @exact.add(entry)
    proof adds(before, @exact, entry, @outline, above + [item_at(spans, at)], [])
  }
}

fn Judge.make_room(edit self, next: ProofOnly<Size>, above: ProofOnly<List<Item>>) {
  proved require @is_ready(next, above, [])
  claim if succeeds { @is_ready(next, above, []) and (old @agrees or not @agrees) }

  while @exact.is_overfull() {
    spec before = @exact
    front = @exact.release() else panic("it's overfull")
    proof releases(before, @exact, front, @outline, above)
    proof forgoes(@exact, @outline, above, stands_for(@outline, front))
    if front.block is some(number) and not @has_surely_left(number) {
      @open(number, front.time, next, above)
    }
  }
}

// Puts a block's entries back in its place.
fn Judge.open(
  edit self,
  number: Size,
  floor: Instant,
  next: ProofOnly<Size>,
  above: ProofOnly<List<Item>>,
) {
  proved require @is_ready(next, above, from_floor(@outline.block(number), floor))
  claim if succeeds { @is_ready(next, above, []) and (old @agrees or not @agrees) }

  @opened.rewind()
  _ = @index.read(@log, number, edit @opened)
  spans = @opened.spans()
  @agrees = proof_only(@agrees and items_of(spans) == @outline.block(number))
  for at in 0..spans.count() {
    invariant @is_ready(next, above, from_floor(items_of(spans)[at..], floor))

    prove items_of(spans)[at..] == [item_at(spans, at)] + items_of(spans)[at + 1..]
    if spans.time(at).is_before(floor) { continue }
    spec before = @exact
    entry = held(spans, at)
    @exact.add(entry)
    proof adds(before, @exact, entry, @outline, above, from_floor(items_of(spans)[at + 1..], floor))
  }
}

// Returns the block's floor, and the weight of its entries from there on. If they're all
// stragglers, the floor is the latest of them.
fn summarize(block: Size, spans: Spans, is_late: [Bool]) -> Held {
  claim result.block == block
  claim result.weight == from_floor(items_of(spans), result.time).sum(entry => entry.weight())

  var floor = spans.time(is_late.find(false) else 0)
  if is_late.has(false) {
    for at in 0..spans.count() {
      if spans.time(at).is_before(floor) and not is_late[at] { floor = spans.time(at) }
    }
  } else {
    for at in 0..spans.count() {
      if floor.is_before(spans.time(at)) { floor = spans.time(at) }
    }
  }

  var weight = 0
  for at in 0..spans.count() {
    invariant weight == from_floor(items_of(spans)[..at], floor).sum(entry => entry.weight())

    if not spans.time(at).is_before(floor) { weight += spans.weight(at) }
  }

  Held { time: floor, weight, block }
}

fn held(spans: Spans, at: Size) -> Held { Held { time: spans.time(at), weight: spans.weight(at) } }
