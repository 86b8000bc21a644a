// Who may see and do what. Queries and mutations get their rows from these functions, and don't
// test the user themselves.
import calls
import server/backend { User }
import ./person { Child, Name }
import ./state { State }

// Whoever is calling. Only this module can make one, so an export can't ask as someone else.
pub check Viewer { pub readonly id: Text, pub readonly family_id: Text, pub readonly name: Name }

pub fn Viewer.is_parent(self) -> Bool { @id == @family_id }

pub fn viewer(db: State, user: User) -> Viewer {
  claim if succeeds {
    result.id == user.id
      and db.people.row(user.id) is some(person)
      and result.family_id == person.family_id(user.id)
  }

  me = db.people.get(user.id) else fail calls.forbidden("This account isn't in a family any more.")
  Viewer { id: user.id, family_id: me.family_id(user.id), name: me.name }
}

// A caller who is a parent. Their id is also their family's.
pub check Parent { pub readonly id: Text }

pub fn parent(db: State, user: User) -> Parent {
  if not viewer(db, user).is_parent() { fail calls.forbidden("That's only for your parent.") }
  Parent { id: user.id }
}

// ## People

pub data FamilyChild { id: Text, name: Name, account: Child }

pub fn Parent.child(self, db: State, id: Str) -> FamilyChild {
  if db.people.get(id) is some(found)
      and found.role is :child(account)
      and account.parent_id == @id {
    return FamilyChild { id, name: found.name, account }
  }

  fail calls.not_found("That child isn't in your family.")
}

pub fn Parent.children(self, db: State) -> List<FamilyChild> {
  db.people.all_with_key(it => it.parent, @id).keys().map(id => @child(db, id))
}
