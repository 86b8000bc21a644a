// Who may see and do what. Queries and mutations get their rows from these functions, and don't
// test the user themselves.
import calls
import server/backend { User }
import ./person { Person }
import ./state { State }

pub fn own_person(db: State, user: User) -> Person {
  db.people.get(user.id) else fail calls.forbidden("This account isn't in a family any more.")
}
