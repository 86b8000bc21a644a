// A member of a family. A family has one parent, and goes by that parent's id.
import tzdata

// A form shows the message that follows each `where`.
pub type Name = Text
  where not it.is_blank() and it.char_count() <= 30, "Enter a name of up to 30 characters."

// The whole family reads and enters times in the parent's `time_zone`, whatever their devices say.
pub type Role = parent(time_zone: Text)

pub data Person { name: Name, role: Role }

// `id` is this person's own.
pub fn Person.family_id(self, id: Str) -> Text {
  match @role {
    :parent(_) => id
  }
}

pub fn is_time_zone(name: Str) -> Bool { tzdata.load(name) is not none }
