// What the server saves. Rows are held in memory, and each change is synced to a log on disk before
// the reply is sent.
part rules
part rules/loans
part rules/marks
part rules/people
part rules/questions
part state_specs

import time { Date }
import server/members
import server/private_rows { Private }
import server/saved_state { Tx }
import server/store
import ./calendar
import ./diary { Booking, Diary, Terms }
import ./ids
import ./notices { LinedUp }
import ./questions { Questions }
import ./roles { Role }

// A form shows the message that follows each `where`.
pub type UserName = Text
  where not it.is_blank() and it.char_count() <= 100, "Enter a name of up to 100 characters."

pub type Name = Text
  where not it.is_blank() and it.char_count() <= 120, "Fill this in, in up to 120 characters."

pub type Label = Text
  where not it.is_blank() and it.char_count() <= 20, "Enter a label of up to 20 characters."

pub type Note = Text where it.char_count() <= 500, "Keep this to 500 characters."

// `scoring` lists the instruments, as in "2.2.2.2 - 4.2.3.1 - timp - strings".
pub data Work { composer: Name, title: Name, edition: Note = "", scoring: Note = "" }

pub data Orchestra { name: Name, address: Note = "" }

// One box of printed parts. What happens to it is in its Diary, which has the same id.
pub data PartSet { work: Text, label: Label, contents: Note = "" }

pub data SetIndexes { work: store.Index<Text> }

pub SetIndexes is store.Indexes<Text, PartSet> {
  fn add_keys(edit self, _id: Text, set: PartSet) { @work.add(set.work) }
}

pub type Stage = requested | booked | out | returned | declined | canceled

// While a loan is booked or out, its set's Diary has a booking with the same terms.
pub data Loan {
  orchestra: Text,
  work: Text,
  terms: Terms,
  note: Note,
  requested_on: Date,
  stage: Stage = :requested,
  set: Text? = none,
  reply: Note = "",  // why it was declined
} where (set is not none) == (stage is :booked | :out | :returned)

// The booking that this loan needs. It can't start in the past, so it's none after its last day.
pub fn Loan.booking_on(self, today: Date) -> Booking? {
  claim (result is none) == (@terms.until < today)
  claim if result is some(booking) {
    booking.orchestra == @orchestra
      and booking.terms.keep_until == @terms.keep_until
      and every day: Date {
        (booking.terms.from <= day <= booking.terms.until)
          == (@terms.from <= day <= @terms.until and today <= day)
      }
  }

  if @terms.until < today { return none }
  from = if @terms.from < today { today } else { @terms.from }
  Booking { orchestra: @orchestra, terms: Terms { ..@terms, from } }
}

pub fn Loan.has_lapsed(self, today: Date) -> Bool { @stage is :booked and @terms.until < today }
pub fn Loan.unbooked(self) -> Loan { Loan { ..self, stage: :requested, set: none } }

fn Loan.sealed(self) -> Private<Loan> { Private(@orchestra, self) }

// Loans are never removed, so this is what keeps one account from burying the desk.
pub const max_daily_requests = 200

// Any query can read an index, so none of these says which work or set a loan is of.
pub data LoanIndexes {
  orchestra: store.Index<Text>,
  open: store.Index<Text>,
  requested: store.Index<(Text, Date)>,
  lapses: store.Due,
}

pub LoanIndexes is store.Indexes<Text, Private<Loan>> {
  fn add_keys(edit self, _id: Text, stored: Private<Loan>) {
    @orchestra.add(stored.owner)
    if stored.read_for_index(@open).stage is :requested | :booked | :out { @open.add(stored.owner) }
    @requested.add((stored.owner, stored.read_for_index(@requested).requested_on))
    loan = stored.read_for_index(@lapses)
    if loan.stage is :booked { @lapses.add(calendar.end_of(loan.terms.until)) }
  }
}

// An orchestra reads the cause, so it's one of a few cases, and not a text that could name another.
pub type Cause = lent_on | returned_clean | cleaned | accident | mistake
pub data Erasure { set: Text, erased_on: Date, cause: Cause }

// The orchestra has been told that its protection ends on that day.
pub data Reminder { orchestra: Text, last_day: Date }

// A private row's owner is the orchestra that it's about. access.stet says who can look inside.
pub type State {
  pub names: store.Table<Text, UserName> = store.Table(),      // by user id
  pub memberships: store.Table<Text, Text> = store.Table(),    // an orchestra's id, by user id
  pub introductions: store.Table<Text, Name> = store.Table(),  // what newcomers say, by user id
  pub orchestras: store.Table<Text, Private<Orchestra>> = store.Table(),
  pub works: store.Table<Text, Work> = store.Table(),
  pub sets: store.Table<Text, PartSet, store.InMemory, SetIndexes> = store.Table(),
  pub readonly diaries: store.Table<Text, Private<Diary>> = store.Table(),  // by set id
  pub readonly loans: store.Table<Text, Private<Loan>, store.InMemory, LoanIndexes> = store.Table(),
  pub erasures: store.Table<(Text, Text), Private<Erasure>> = store.Table(),  // by orchestra and id
  pub reminders: store.Table<Text, Private<Reminder>> = store.Table(),  // the latest, by set id
  pub readonly questions: store.Table<Text, Private<Questions>> = store.Table(),  // by set id
  pub lines: store.Table<(Text, Text), Private<LinedUp>> = store.Table(),  // mail, by user and id
}

pub State is store.Tables { removed = ["reminded_on"] }

pub fn State.add_loan(edit self, id: Str, loan: Loan) { @loans.insert(id, loan.sealed()) }

// A new set has no marks and no bookings, so this owes no mail. It panics if the set has a diary.
pub fn State.add_diary(edit self, set_id: Str) {
  @diaries.insert(set_id, Private(ids.the_library, Diary {}))
}

// main.stet says who may call these two, so that no change gets past the mail that it owes.
pub fn State.put_loan(edit self, id: Str, loan: Loan) {
  claim @loan_at(id) == loan and @loans.row(id)?.owner == loan.orchestra
  claim @loans.differs_only_at(old @loans, id)
    and identical(self, State { ..old self, loans: @loans })

  @loans.put(id, loan.sealed())
}

pub fn State.put_diary(edit self, set_id: Str, saved: Diary) {
  @diaries.put(set_id, Private(ids.the_library, saved))
}

pub fn State.put_questions(edit self, set_id: Str, saved: Questions) {
  claim identical(@questions_at(set_id), saved)
    and @questions.differs_only_at(old @questions, set_id)
  claim @differs_only_in_questions(old self)

  @questions.put(set_id, Private(ids.the_library, saved))
}

// The ids of a work's sets, in the order that they were recorded.
pub fn State.sets_of(self, work_id: Str) -> List<Text> {
  claim every id: Text { result.has(id) == (@sets.row(id)?.work == work_id) }

  @sets.all_with_key(it => it.work, work_id).keys()
}

pub fn State.requests_on(self, day: Date, orchestra: Str) -> Int {
  @loans.count_by(it => it.requested, (orchestra, day))
}

pub const database = saved_state.Database<State>.new()

// Users sign in with an email address that they've shown is theirs. Their session is in a cookie.
pub const store_options: saved_state.Options = saved_state.Options {
  members: members.Options {
    token_transport: :cookie,
    names: :confirmed_emails,
    // So that an admin who leaves can be removed by another. Any admin can then demote or disable
    // the rest, so say that in your README.
    top_role: Role.admin.rank(),
  },
}
