// Joining, signing in, and a user's own account.
import calls
import server/account as logins
import server/backend { Password, Session, User }
import ./access
import ./account_mail
import ./person { Person }
import ./state { database, State }

pub type Name = person.Name

pub data Me { name: Text, is_parent: Bool }

export query me(user: User, db: State) -> Me {
  viewer = access.viewer(db, user)
  Me { name: viewer.name, is_parent: viewer.is_parent() }
}

// Starts a family, with the caller as its parent. The page calls this twice: the first call mails a
// code, and the second brings it, which shows that the address is theirs. A server that has no
// mail settings takes their word for it, so that a family can run one at home.
export mutation join(
  edit session: Session,
  name: Name,
  email: Text,
  password: Password,
  device_zone: Text,
  code: Text?,
) by anyone {
  safe to repeat

  if not logins.is_email(email) {
    fail calls.invalid("Enter an email address.", field: "email")
  }

  time_zone: Text = if person.is_time_zone(device_zone) { device_zone } else { "UTC" }
  parent = Person { name, role: :parent(time_zone) }
  if account_mail.is_off() {
    return backend.sign_up(edit session, email, password, database, (draft, user) => {
      draft.state.people.insert(user.id, parent)
    })
  }

  account_mail.check_can_send()
  backend.sign_up_with_code(edit session, email, password, code, database, (draft, user) => {
    draft.state.people.insert(user.id, parent)
  })
}

export mutation sign_in(edit session: Session, login: Text, password: Password) by anyone {
  safe to repeat

  backend.sign_in(edit session, login.trim(), password, database)
}

export mutation change_password(
  edit session: Session,
  user: User,
  old_password: Password,
  new_password: Password,
) {
  backend.change_password(edit session, user, old_password, new_password, database, (_, _) => {})
}
