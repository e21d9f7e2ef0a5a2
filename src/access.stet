// Who may see and do what. Queries and mutations get their rows from these functions, and don't
// test the user themselves.
import calls
import server/backend { User }
import ./state { State, Work }

pub fn work(db: State, _user: User, id: Str) -> Work {
  db.works.get(id) else fail calls.not_found("That work isn't in the catalog.")
}
