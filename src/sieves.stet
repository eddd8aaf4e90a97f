// A sieve tells which entries would fit a window of some capacity, from their times and weights
// alone. They go in as the log has them, and the earliest come out whenever it's over its capacity.
// The windows themselves, which hold the text, are in src/waiting.stet.
import ./instant { Instant }

// An entry, or a whole block of them that hasn't been opened.
pub data Held { time: Instant, weight: Size, block: Size? = none }

fn comes_first(a: Held, b: Held) -> Bool { a.time.is_before(b.time) }

// Most entries arrive in order, and only pass through a queue. The heap is for the others.
pub type Sieve {
  pub readonly capacity: Size,
  in_order: Deque<Held> = Deque(),
  out_of_order: Heap<Held> = Heap(),
  weight: Size = 0,
  last_released: Instant? = none,
}
  claim is_ascending(@in_order.items())
  claim is_heap(@out_of_order.items(), comes_first)
  claim @weight
    == @in_order.items().sum(held => held.weight) + @out_of_order.items().sum(held => held.weight)

  // Nothing that's still held should have left already.
  claim if @last_released is some(last) {
    every held in @in_order.items() + @out_of_order.items() { not held.time.is_before(last) }
  }

spec fn is_ascending(all: [Held]) -> Bool {
  every later in 0..all.size {
    every earlier in 0..later { not comes_first(all[later], all[earlier]) }
  }
}

pub spec fn Sieve.contents(self) -> [Held] { @in_order.items() + @out_of_order.items() }

pub fn Sieve.new(capacity: Size) -> Sieve { Sieve { capacity } }

// An entry that doesn't fit is a straggler: something that belongs after it has already left.
pub fn Sieve.fits(self, time: Instant) -> Bool {
  last = @last_released else return true
  not time.is_before(last)
}

pub fn Sieve.add(edit self, take held: Held) {
  require @fits(held.time)
  claim is_permutation(@contents(), old @contents() + [held])
  claim @last_released == old @last_released

  @weight += held.weight
  if @in_order.last() is some(last) and comes_first(held, last) {
    // Either of the two may be the misplaced one, so both go to the heap. Otherwise one entry from
    // the far future would block the queue for good.
    @out_of_order.push(@in_order.pop_back() else panic("the queue has a last entry"), comes_first)
    @out_of_order.push(held, comes_first)
  } else {
    @in_order.push_back(held)
  }
}

pub fn Sieve.is_overfull(self) -> Bool {
  claim result == (@contents().sum(held => held.weight) > @capacity)

  @weight > @capacity
}

// Removes the earliest entry, or returns none if the sieve is empty.
pub fn Sieve.release(edit self) -> Held? {
  // Nothing is lost, repeated or altered.
  claim (result is none) == (old @contents()).is_empty()
  claim if result is some(out) { is_permutation(@contents() + [out], old @contents()) }

  // Entries leave in order.
  claim @last_released == if result is some(out) { out.time } else { old @last_released }
  claim if result is some(out) and old @last_released is some(last) { not out.time.is_before(last) }
  claim if result is some(out) {
    every held in old @contents() { not held.time.is_before(out.time) }
  }

  held = try if @is_heap_first() { @out_of_order.pop(comes_first) } else { @in_order.pop_front() }
  @weight -= held.weight
  @last_released = held.time
  held
}

fn Sieve.is_heap_first(self) -> Bool {
  top = @out_of_order.peek() else return false
  front = @in_order.first() else return true
  comes_first(top, front)
}
