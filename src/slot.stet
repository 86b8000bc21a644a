// A stretch of the parent's free time.
import server/private_rows { Private }
import server/store
import ../share/effort { Minutes, Place }
import ./agenda { Opening }

// The parent's own reminder of what the time is, such as "Lunch break".
pub type Label = Text where it.char_count() <= 40, "Keep this to 40 characters."

pub data Slot { place: Place, starts: Moment, minutes: Minutes, label: Label }

pub fn Slot.ends(self) -> Moment { @starts + 1m * @minutes }

pub fn Slot.overlaps(self, other: Slot) -> Bool {
  @starts < other.ends() and other.starts < @ends()
}

pub fn Slot.as_opening(self, id: Str) -> Opening {
  Opening { id, place: @place, minutes: @minutes, starts: @starts, ends: @ends() }
}

// A slot is saved under its family's id and its own, and its owner is the parent.
pub data SlotIndexes { ends: store.Index<(Text, Moment)> }

pub SlotIndexes is store.Indexes<(Text, Text), Private<Slot>> {
  fn add_keys(edit self, key: (Text, Text), stored: Private<Slot>) {
    @ends.add((key.0, stored.read_for_index(@ends).ends()))
  }
}
