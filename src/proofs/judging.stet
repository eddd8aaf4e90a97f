// Why an entry that a sieve turns away really strays further than its capacity.
part of judging

// The entries that an item in a sieve stands for.
spec fn stands_for(log: Outline, item: Held) -> [Item] {
  if item.block is some(number) {
    from_floor(log.block(number), item.time)
  } else {
    [Item { time: item.time, text_size: max(item.weight - entries.overhead_bytes, 0) }]
  }
}

spec fn from_floor(block: [Item], floor: Instant) -> [Item] {
  block.filter(entry => not entry.time.is_before(floor))
}

spec fn is_honest(log: Outline, item: Held) -> Bool {
  item.weight <= stands_for(log, item).sum(entry => entry.weight())
}

// Whether the sieve and `spare` together count none of the entries `above` twice, and it turns
// away only the times that those entries do keep out.
spec fn is_fair(sieve: Sieve, log: Outline, above: [Item], spare: [Item]) -> Bool {
  (every item in sieve.contents() { is_honest(log, item) }) and every time: Instant {
    held_after(sieve.contents(), log, time) + weight_after(spare, time) <= weight_after(above, time)
      and (sieve.fits(time) or weight_after(above, time) > sieve.capacity)
  }
}

spec fn held_after(items: [Held], log: Outline, time: Instant) -> Int {
  items.sum(item => weight_after(stands_for(log, item), time))
}

// Whether `part` weighs no more than `all` does, after any time.
spec fn is_within(part: [Item], all: [Item]) -> Bool {
  every time: Instant { weight_after(part, time) <= weight_after(all, time) }
}

proof fn takes_in(sieve: Sieve, log: Outline, above: [Item], more: [Item]) {
  claim if is_fair(sieve, log, above, []) {
    is_fair(sieve, log, above + more, more) and is_fair(sieve, log, above + more, [])
  }
}

proof fn takes_in_block(sieve: Sieve, log: Outline, item: Held, number: Size) {
  require item.block == number
  claim if is_fair(sieve, log, log.above(number), []) {
    is_fair(sieve, log, log.above(number + 1), stands_for(log, item))
  }

  takes_in(sieve, log, log.above(number), log.block(number))
  prove is_within(stands_for(log, item), log.block(number))
}

proof fn forgoes(sieve: Sieve, log: Outline, above: [Item], spare: [Item]) {
  claim if is_fair(sieve, log, above, spare) { is_fair(sieve, log, above, []) }
}

proof fn adds(before: Sieve, after: Sieve, item: Held, log: Outline, above: [Item], rest: [Item]) {
  require is_permutation(after.contents(), before.contents() + [item])
  require after.capacity == before.capacity,
    every time: Instant { after.fits(time) == before.fits(time) }
  claim if is_fair(before, log, above, stands_for(log, item) + rest) and is_honest(log, item) {
    is_fair(after, log, above, rest)
  }

  prove every time: Instant {
    held_after(after.contents(), log, time)
      == held_after(before.contents(), log, time) + weight_after(stands_for(log, item), time)
  }
}

// All that an overfull sieve holds is later than any time that its first item keeps out.
proof fn releases(before: Sieve, after: Sieve, out: Held, log: Outline, above: [Item]) {
  require is_permutation(after.contents() + [out], before.contents())
  require before.contents().sum(item => item.weight) > before.capacity
  require every item in before.contents() { not item.time.is_before(out.time) }
  require after.capacity == before.capacity
  require every time: Instant { after.fits(time) == not time.is_before(out.time) }
  claim if is_fair(before, log, above, []) { is_fair(after, log, above, stands_for(log, out)) }

  prove every time: Instant {
    held_after(before.contents(), log, time)
      == held_after(after.contents(), log, time) + weight_after(stands_for(log, out), time)
  }

  prove every time: Instant {
    if is_fair(before, log, above, []) and time.is_before(out.time) {
      before.contents().sum(item => item.weight) <= held_after(before.contents(), log, time)
    }
  } by {
    prove every item in before.contents() {
      item.weight <= weight_after(stands_for(log, item), time)
    } by {
      counts_in_full(log, item, time)
    }
  }
}

proof fn counts_in_full(log: Outline, item: Held, time: Instant) {
  require is_honest(log, item), time.is_before(item.time)
  claim item.weight <= weight_after(stands_for(log, item), time)
}
