// Joining, signing in, and a user's own account.
import calls { Edit }
import error
import server/backend { Password, Session, User }
import ../share/joining { anyone_may_join }
import ../share/legibility { is_legible }
import ./account_mail
import ./roles { Role }
import ./state { database, Audit, State }

pub type UserName = state.UserName

pub fn name_of(db: State, user_id: Str) -> Text { db.names.get(user_id) else "A withdrawn invitee" }

// What an audit's screens and its download call someone, which a sign-off may have fixed.
pub fn name_in(db: State, audit: Audit, user_id: Str) -> Text {
  audit.sign_off?.names.get(user_id) else name_of(db, user_id)
}

// Why this person can't have the name, if they can't.
pub fn name_problem(db: State, user_id: Str, name: UserName) -> Literal? {
  if not is_legible(name) { return "That name has hidden characters. Type it afresh." }
  if state.is_name_taken(db.names, name, user_id) {
    return "Someone else has that name. Add an initial, or a middle name."
  }

  none
}

pub fn set_name(edit db: State, user_id: Str, name: UserName) {
  if name_problem(db, user_id, name) is some(problem) {
    // Joining can't fail with a CallError, so this builds what the page is sent as one.
    fail error.with_sentence(error.with_field(error.bad_request(), "name"), problem)
  }

  db.names.put(user_id, name)
}

export query my_name(user: User, db: State) -> UserName {
  db.names.get(user.id) else fail calls.not_found()
}

export mutation rename(user: User, edit db: State, name: Edit<UserName>) -> UserName {
  new_name = name.over(db.names.get(user.id) else fail calls.not_found())
  set_name(edit db, user.id, new_name)
  new_name
}

export query is_lead(user: User) -> Bool { user.role >= Role.lead.rank() }
export query is_admin(user: User) -> Bool { user.role >= Role.admin.rank() }

// The page calls this twice: the first call mails a code, and the second brings it. Without that, a
// stranger could take someone's address, and be given their records by staff who go by it. The
// function that's passed last runs in the transaction that adds the user. It can refuse them or
// save rows.
export mutation join(
  edit session: Session,
  name: UserName,
  email: Text,
  password: Password,
  code: Text?,
) by anyone {
  safe to repeat

  if not anyone_may_join { fail calls.forbidden("You need an invitation to join.") }
  account_mail.check_can_send()
  backend.sign_up_with_code(edit session, email, password, code, database, (draft, user) => {
    set_name(edit draft.state, user.id, name)
  })
}

export mutation sign_in(edit session: Session, email: Text, password: Password) by anyone {
  safe to repeat

  backend.sign_in(edit session, email, password, database)
}

export mutation change_password(
  edit session: Session,
  user: User,
  old_password: Password,
  new_password: Password,
) {
  backend.change_password(edit session, user, old_password, new_password, database, (_, _) => {})
}
