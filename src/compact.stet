// Holds whatever is large in a saved row, so that a full server can still remove the row, and can
// start again with it.
import server/store

// The rules copy each row that's removed, and copying a Frozen takes no memory.
pub type Compact<T: Owned> { pub readonly value: Frozen<T> }

pub fn Compact.new<T: Owned>(take value: T) -> Compact<T> { Compact { value: Frozen.of(value) } }

// Returns a copy that can be edited.
pub fn Compact.thawed<T: Copy + Owned>(self) -> T { @value.into_owned() }

pub Compact<T: store.Row + Copy + Owned> is store.Row

// It's saved just as its value would be.
pub Compact<T: Copy + Owned> is StandIn {
  is_lossless = true

  fn stand_in(self) -> Frozen<T> { @value }

  // Lists and maps grow as they're read, and can end up with twice the room that they need. A copy
  // has none to spare, and a copy is what the store held before the restart.
  fn from_stand_in(take loaded: Frozen<T>) -> Compact<T>? {
    value = copy loaded.value
    drop(loaded)  // Freezing may copy it again, and a model can take 100 MB.
    Compact(value)
  }
}
