// A member of a family. A family has one parent, and goes by that parent's id.
import tzdata
import server/store

// A form shows the message that follows each `where`.
pub type Name = Text
  where not it.is_blank() and it.char_count() <= 30, "Enter a name of up to 30 characters."

// A child signs in with this, and needs no email. It has no @, so it can't be taken for an address.
pub type Username = Text
  where 3 <= it.size <= 30
      and it.bytes.all(c => c is 'a'..='z' | 'A'..='Z' | '0'..='9' | '.' | '-' | '_'),
    "Use 3 to 30 letters, digits, dots or dashes, with no spaces."

// Which of the page's colors marks a child's requests. No two children in a family share one.
pub type Color = Int where 0 <= it < 8

pub data Child { parent_id: Text, username: Username, color: Color }

// The whole family reads and enters times in the parent's `time_zone`, whatever their devices say.
pub type Role = parent(time_zone: Text) | child(Child)

pub data Person { name: Name, role: Role }

// `id` is this person's own.
pub fn Person.family_id(self, id: Str) -> Text {
  match @role {
    :parent(_) => id
    :child(child) => child.parent_id
  }
}

pub data PersonIndexes { parent: store.Index<Text> }

pub PersonIndexes is store.Indexes<Text, Person> {
  fn add_keys(edit self, _id: Text, person: Person) {
    if person.role is :child(child) { @parent.add(child.parent_id) }
  }
}

pub fn is_time_zone(name: Str) -> Bool { tzdata.load(name) is not none }
