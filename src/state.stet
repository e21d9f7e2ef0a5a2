// What the server saves, and the rules that it follows. Rows are held in memory, and each change is
// synced to a log on disk before the reply is sent.
import server/members
import server/private_rows { Private }
import server/saved_state
import server/store
import ./roles { Role }

// A form shows the message that follows each `where`.
pub type UserName = Text
  where not it.is_blank() and it.char_count() <= 100, "Enter a name of up to 100 characters."

pub type Name = Text
  where not it.is_blank() and it.char_count() <= 120, "Fill this in, in up to 120 characters."

pub type Note = Text where it.char_count() <= 500, "Keep this to 500 characters."

// `scoring` lists the instruments, as in "2.2.2.2 - 4.2.3.1 - timp - strings".
pub data Work { composer: Name, title: Name, edition: Note = "", scoring: Note = "" }

pub data Orchestra { name: Name, address: Note = "" }

// A private row's owner is the orchestra that it's about. access.stet says who can look inside.
pub type State {
  pub names: store.Table<Text, UserName> = store.Table(),      // by user id
  pub memberships: store.Table<Text, Text> = store.Table(),    // an orchestra's id, by user id
  pub introductions: store.Table<Text, Name> = store.Table(),  // what newcomers say, by user id
  pub orchestras: store.Table<Text, Private<Orchestra>> = store.Table(),
  pub works: store.Table<Text, Work> = store.Table(),
}

pub State is store.Tables

pub const database = saved_state.Database<State>.new()

// Users sign in with an email address that they've shown is theirs. Their session is in a cookie.
pub const store_options: saved_state.Options = saved_state.Options {
  members: members.Options {
    token_transport: :cookie,
    names: :confirmed_emails,
    // So that an admin who leaves can be removed by another. Any admin can then demote or disable
    // the rest, so say that in your README.
    top_role: Role.admin.rank(),
  },
}

pub State is saved_state.Stored {
  keeps_members = true
  keeps_jobs = true
  staff_role = Role.staff.rank()  // The lowest rank for an export that takes `Staff`.

  // This runs after every change, whichever mutation, job or sign-up made it. If a rule is broken,
  // nothing is saved.
  fn rules(before: State, after: State, edit tx: saved_state.Tx) {
    State { names, memberships, introductions, orchestras, works } = after
    is_librarian = tx.role >= Role.staff.rank()

    only_own_name = names.all_changes(before.names, (member_id, _, _) => member_id == tx.user_id)
      and introductions.all_changes(before.introductions, (id, _, _) => id == tx.user_id)
    tx.guard_rule("only librarians can set someone else's name", only_own_name or is_librarian)

    are_records_unchanged = memberships.all_changes(before.memberships, (_, _, _) => false)
      and orchestras.all_changes(before.orchestras, (_, _, _) => false)
      and works.all_changes(before.works, (_, _, _) => false)
    tx.guard_rule("only librarians keep the records", are_records_unchanged or is_librarian)
  }
}
