// What the parent sets up and looks after: the children's accounts, and the family's time zone.
import calls
import unicode
import server/backend { After, Password, Tx, User }
import server/members { PasswordHash }
import ./access
import ./person { Child, Color, Name, Person }
import ./planning
import ./request { Key }
import ./state { database, State }

pub type Username = person.Username
pub data ListedChild { key id: Text, name: Text, username: Text, color: Int }

export query children(user: User, db: State) -> List<ListedChild> {
  listed = access.parent(db, user).children(db).map(child => ListedChild {
    id: child.id,
    name: child.name,
    username: child.account.username,
    color: child.account.color,
  })

  listed.sorted_by(child => child.color)
}

// Hashing a password is too slow for a transaction, so the change is made afterward, by `save`.
export mutation add_child(
  _user: User,
  name: Name,
  username: Username,
  password: Password,
) -> After<NewChild, Text> {
  After(NewChild { name, username, password: backend.hash_password(password, database) })
}

data NewChild { name: Name, username: Username, password: PasswordHash }

NewChild is backend.Change {
  fn save(self, user: User, edit db: State, edit tx: Tx) -> Text {
    parent = access.parent(db, user)
    siblings = parent.children(db)
    if siblings.any(other => unicode.name_key(other.name) == unicode.name_key(@name)) {
      fail calls.invalid("You already have a child with that name.", field: "name")
    }

    color = free_color(siblings.map(other => other.account.color))
      else fail calls.invalid("A family can have up to 8 children.")
    if tx.members.by_name(@username) is not none {
      fail calls.invalid("Someone has that username. Try adding your surname.", field: "username")
    }

    id = members.add_account(edit tx, @username, @password, database).id
    account = Child { parent_id: parent.id, username: @username, color }
    db.people.insert(id, Person { name: @name, role: :child(account) })
    id
  }
}

fn free_color(taken: [Color]) -> Color? {
  for color in 0..8 {
    if not taken.has(color) { return color }
  }

  none
}

// For a child who has forgotten theirs. It signs them out everywhere.
export mutation set_password(_user: User, id: Text, password: Password) -> After<NewPassword, ()> {
  After(NewPassword { id, password: backend.hash_password(password, database) })
}

data NewPassword { id: Text, password: PasswordHash }

NewPassword is backend.Change {
  fn save(self, user: User, edit db: State, edit tx: Tx) {
    claim before members.set_password(_, id) { is_child_of(old db, id, user.id) }

    child = access.parent(db, user).child(db, @id)
    members.set_password(edit tx, child.id, @password, members.allowed_by_app(), database)
  }
}

export mutation remove_child(user: User, edit db: State, edit tx: Tx, id: Text) {
  claim before members.remove_account(_, removed) { is_child_of(old db, removed, user.id) }

  child = access.parent(db, user).child(db, id)
  under_way = planning.work_under_way(db, user.id, tx.now)
  members.remove_account(edit tx, child.id, members.allowed_by_app(), database)
  db.people.remove(child.id)
  for key in db.requests.all_with_key(it => it.child, child.id).keys() {
    invariant every other: Key {
      other.0 == user.id or db.requests.row(other) == (old db).requests.row(other)
    }

    if key.0 != user.id { panic("a child's requests are filed under their own family") }
    db.requests.remove(key)
    db.notes.remove(key)
  }

  planning.replan(edit db, user.id, under_way, tx.now)
}

export query time_zone(user: User, db: State) -> Text {
  access.time_zone(db, access.parent(db, user).id)
}

// Deadlines and slots are saved as instants, so this changes how they read, and moves none of them.
export mutation set_time_zone(user: User, edit db: State, name: Text) {
  parent = access.parent(db, user)
  if not person.is_time_zone(name) { fail calls.invalid("We don't know that time zone.") }
  _ = db.people.update(parent.id, me => { me.role = :parent(name) })
}

// ## For the claims

spec fn is_child_of(db: State, id: Str, parent_id: Str) -> Bool {
  db.people.row(id)?.role is some(:child(child)) and child.parent_id == parent_id
}
