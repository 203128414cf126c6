// Who may see and do what. Queries and mutations get their rows from these functions, and don't
// test the user themselves.
import server/backend { User }
import ./state { Audit, State }

// The audits that the user works on, with their ids, newest first.
pub fn audits(db: State, user: User) -> List<(Text, Audit)> {
  db.audits.all().reversed().to_list().filter(((_, audit)) => audit.admits(user.id, user.role))
}
