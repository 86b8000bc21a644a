// A stretch of the parent's free time.
import server/private_rows { Private, read_as }
import server/store
import ../share/place_and_length { Minutes, Place }
import ./agenda { Opening }
import ./private { inside }
import ./request { Key }

// The parent's own reminder of what the time is, such as "Lunch break".
pub type Label = Text where it.char_count() <= 40, "Keep this to 40 characters."

pub data Slot { place: Place, starts: Moment, minutes: Minutes, label: Label }

pub fn Slot.ends(self) -> Moment { @starts + 1m * @minutes }

pub fn Slot.overlaps(self, other: Slot) -> Bool {
  @starts < other.ends() and other.starts < @ends()
}

pub fn Slot.as_opening(self, id: Str) -> Opening {
  Opening { id, place: @place, minutes: @minutes, starts: @starts, ends: @ends() }
}

// A slot is saved under its family's id and its own, and its owner is the parent.
pub type Slots = store.Table<Key, Private<Slot>, store.InMemory, SlotIndexes>

pub data SlotIndexes { ends: store.Index<(Text, Moment)> }

pub SlotIndexes is store.Indexes<(Text, Text), Private<Slot>> {
  fn add_keys(edit self, key: (Text, Text), stored: Private<Slot>) {
    @ends.add((key.0, stored.read_for_index(@ends).ends()))
  }
}

// The keys of a family's slots that end after `moment`, in order.
pub fn ending_after(slots: Slots, family_id: Str, moment: Moment) -> List<Key> {
  claim every key in result { key.0 == family_id and slots.row(key) is not none }
  claim every id: Text {
    if slots.row((family_id, id)) is some(stored) and inside(stored).ends() > moment {
      result.has((family_id, id))
    }
  }

  keys = slots.all_by(it => it.ends).under(family_id).after((family_id, moment)).keys()
  prove every id: Text {
    if slots.row((family_id, id)) is some(stored) {
      slots.rows_with(it => it.ends, (family_id, inside(stored).ends())).has((family_id, id))
    }
  }

  keys
}

// Whether the slot with this key, if there is one, shares no time with another of its family's.
pub fn has_own_time(slots: Slots, key: Key) -> Bool {
  claim result == is_apart(slots, key)

  stored = slots.get(key) else return true
  slot = stored.read(read_as(stored.owner)) else never
  for other_key in ending_after(slots, key.0, slot.starts) {
    row = slots.get(other_key) else never
    other = row.read(read_as(row.owner)) else never
    if other_key != key and other.starts < slot.ends() and other.ends() > slot.starts {
      return false
    }
  }

  true
}

// Each of the family's other slots ends by the time that this one starts, or starts once it has
// ended.
pub spec fn is_free_for(slots: Slots, key: Key, slot: Slot) -> Bool {
  every id: Text {
    if id != key.1 and slots.row((key.0, id)) is some(other) {
      inside(other).ends() <= slot.starts or slot.ends() <= inside(other).starts
    }
  }
}

pub spec fn is_apart(slots: Slots, key: Key) -> Bool {
  stored = slots.row(key) else return true
  is_free_for(slots, key, inside(stored))
}
