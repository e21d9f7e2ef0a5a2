// Joining, signing in, and a user's own account.
import calls
import server/backend { Password, Session, User }
import ../share/joining { anyone_may_join }
import ./access
import ./account_mail
import ./roles { Role }
import ./state { database, Name, State }

pub type UserName = state.UserName

pub fn name_of(db: State, user_id: Str) -> Text { db.names.get(user_id) else "" }

pub type Standing = librarian | member(orchestra: Text) | newcomer(introduction: Text?)
pub data Me { name: Text, standing: Standing }

export query me(user: User, db: State) -> Me {
  Me { name: name_of(db, user.id), standing: standing_of(db, user) }
}

fn standing_of(db: State, user: User) -> Standing {
  if access.is_newcomer(db, user) { return :newcomer(db.introductions.get(user.id)) }
  viewer = access.viewer(db, user)
  id = viewer.orchestra else return :librarian
  :member(access.orchestra(db, viewer, id).name)
}

// A newcomer can't be shown the library's customers to choose from, so they name their orchestra.
export mutation introduce(user: User, edit db: State, text: Name) {
  if not access.is_newcomer(db, user) { fail calls.invalid("You've already been let in.") }
  db.introductions.put(user.id, text)
}

export query is_staff(user: User) -> Bool { access.is_librarian(user) }
export query is_admin(user: User) -> Bool { user.role >= Role.admin.rank() }

// The page calls this twice: the first call mails a code, and the second brings it. Without that, a
// stranger could take someone's address, and be given their records by staff who go by it. The
// function that's passed last runs in the transaction that adds the user. It can refuse them or
// save rows.
export mutation join(
  edit session: Session,
  name: UserName,
  email: Text,
  password: Password,
  code: Text?,
) by anyone {
  safe to repeat

  if not anyone_may_join { fail calls.forbidden("You need an invitation to join.") }
  account_mail.check_can_send()
  backend.sign_up_with_code(edit session, email, password, code, database, (draft, user) => {
    draft.state.names.insert(user.id, name)
  })
}

export mutation sign_in(edit session: Session, email: Text, password: Password) by anyone {
  safe to repeat

  backend.sign_in(edit session, email, password, database)
}

export mutation change_password(
  edit session: Session,
  user: User,
  old_password: Password,
  new_password: Password,
) {
  backend.change_password(edit session, user, old_password, new_password, database, (_, _) => {})
}
