// The parent's private note on a request. It's in a table of its own, so writing one changes
// nothing that a child is sent.
import calls { Edit }
import server/backend { User }
import ./access
import ./request
import ./state { State }

pub type Note = request.Note

// A blank note removes it.
export mutation write(user: User, edit db: State, id: Text, typed: Edit<Note>) -> Note {
  parent = access.parent(db, user)
  _ = parent.request(db, id)
  note = typed.over(parent.note(db, id))
  parent.save_note(edit db, id, note)
  parent.note(db, id)
}
