// What the server saves, and the rules that every change has to follow.
import server/members
import server/saved_state
import server/store
import ./person { Person, PersonIndexes }

pub type State {
  // by account id
  pub people: store.Table<Text, Person, store.InMemory, PersonIndexes> = store.Table(),
}

pub State is store.Tables

pub const database = saved_state.Database<State>.new()

// A parent signs in with an email address that they've shown is theirs, and a child with a
// username.
pub const store_options: saved_state.Options = saved_state.Options {
  members: members.Options { token_transport: :cookie, names: :custom },
}

pub State is saved_state.Stored {
  keeps_members = true
  keeps_jobs = true

  // This runs after every change, whichever mutation, job or sign-up made it.
  fn rules(before: State, after: State, edit tx: saved_state.Tx) {
    // A new table won't compile until it's listed here.
    State { people } = after

    only_own_family = people.all_changes(before.people, (id, was, now) => {
      (was?.family_id(id) else tx.user_id) == tx.user_id
        and (now?.family_id(id) else tx.user_id) == tx.user_id
    })

    kept_family = tx.keeps_rule("only the parent changes who is in a family", only_own_family)
    proved require kept_family
  }
}
