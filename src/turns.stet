// Passes something from core to core, in numbered turns.
import tasks

// `item` is none while the turn that's due has it.
pub port type Turns<T: Owned> { due: Size = 0, item: T?, passed: tasks.Notify }

// The wait was canceled, because another core has failed or a signal has come.
pub data Canceled {}

pub fn new<T: Owned>(take item: T) -> Turns<T> { Turns { item, passed: tasks.Notify.new() } }

pub fn Turns.notify<T: Owned>(self) -> tasks.Notify { @passed }

pub fn Turns.try_take<T: Owned>(edit self, turn: Size) -> T? {
  if turn == @due { @item.take() } else { none }
}

// Ends the turn that's due.
pub fn Turns.pass<T: Owned>(edit self, take item: T) {
  @item = item
  @due += 1
  @passed.wake_all()
}

// Returns the item once all the earlier turns have passed it on.
pub fn wait<T: Owned>(turns: port Turns<T>, turn: Size) -> T {
  match take turns.notify().wait_for_item(() => turns.try_take(turn)) {
    :ok(item) => item
    :not_yet | :done => fail Canceled {}
  }
}
