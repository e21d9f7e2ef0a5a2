// What people do in a scene, each by the calls that their page would make. A helper whose name
// ends in `_call` only builds its call, for a test that sends it late, twice or as someone else.
import calls { Edit, Seen }
import format { Flat }
import time { Date }
import server/scenarios { TestClient, wait }
import ../account { signed_in }
import ../answers
import ../asking { Candidate, Inquiry }
import ../catalog { WorkDetails }
import ../diary { Marks }
import ../dispatch
import ../lending { Choice }
import ../loans { Dates, Status }
import ../marks { Keep }
import ../orchestras { OrchestraDetails }
import ../outlook
import ../owners { Owner }
import ../requests { Request }
import ../sets { Reason }
import ./days { on, terms }
import ./fixture { Library }

// Everyone signs in again, since their sessions don't last so long.
pub fn wait_until(library: Library, day: Str) -> Library {
  wait(on(day).start_of_day() + 10h - Moment.from_ms(scenarios.checkpoint().at))
  Library { ..library, librarian: signed_in("admin"), ann: signed_in("ann"), bo: signed_in("bo") }
}

// ## The records

pub fn add_orchestra(librarian: TestClient, name: Str) -> Text {
  librarian.send(Server.orchestras.add(OrchestraDetails { name }))
}

pub fn add_work(librarian: TestClient, composer: Str, title: Str) -> Text {
  librarian.send(Server.catalog.add(WorkDetails { composer, title }))
}

// ## Loans

// Returns the new loan's id.
pub fn request(
  library: Library,
  who: TestClient,
  from: Str,
  until: Str,
  keep: Str? = none,
) -> Text {
  who.send(Server.requests.add(library.work, Request { dates: Dates(terms(from, until, keep)) }))
}

pub fn status(who: TestClient, id: Str) -> Status { who.send(Server.loans.one(id)).status }

pub fn redate(who: TestClient, id: Str, from: Str, until: Str, keep: Str? = none) {
  change = Edit.of(status(who, id).dates, Dates(terms(from, until, keep)))
  _ = who.send(Server.requests.change_dates(id, change))
}

pub fn cancel_loan(who: TestClient, id: Str) {
  who.send(Server.requests.cancel(Seen.of(status(who, id))))
}

pub fn decline(library: Library, id: Str) {
  library.librarian.send(Server.lending.decline(Seen.of(status(library.librarian, id)), ""))
}

pub fn choice_of(library: Library, id: Str, set: Str) -> Choice {
  listed = library.librarian.send(Server.lending.choices(id))
  listed.first_where(it => it.set == set) else panic("that set isn't listed")
}

pub fn book_set(library: Library, id: Str, set: Str) {
  library.librarian.send(Server.lending.book(Seen.of(choice_of(library, id, set))))
}

pub fn sending_call(library: Library, id: Str) -> calls.ExportCall<()> {
  parcel = library.librarian.send(Server.dispatch.parcel(id)) else panic("it isn't booked")
  Server.dispatch.send(Seen.of(parcel))
}

pub fn send_loan(library: Library, id: Str) { library.librarian.send(sending_call(library, id)) }

pub fn return_loan(library: Library, id: Str, is_marked: Bool = true) {
  seen = Seen.of(status(library.librarian, id))
  library.librarian.send(Server.dispatch.take_back(seen, is_marked))
}

// ## Marks

pub fn record_marks(
  library: Library,
  set: Str,
  orchestra: Str,
  keep: Str? = none,
  made: Str = "01-10",
) {
  library.librarian.send(
    Server.sets.record_marks(set, orchestra, on(made), keep.map(day => on(day)))
  )
}

// The keep date of a set's marks goes from one day to another. A librarian has to say whose they
// are.
pub fn keep_call(
  set: Str,
  from: Str?,
  to: Str?,
  orchestra: Text? = none,
) -> calls.ExportCall<Keep> {
  change = Edit.of(Keep { until: from.map(day => on(day)) }, Keep { until: to.map(day => on(day)) })
  Server.marks.keep(set, orchestra, change)
}

pub fn change_keep(who: TestClient, set: Str, from: Str?, to: Str?, orchestra: Text? = none) {
  _ = who.send(keep_call(set, from, to, orchestra))
}

pub fn erase(library: Library, id: Str, reason: Reason) {
  marks = library.set(id).marks?.marks else panic("it has no marks")
  library.librarian.send(Server.sets.erase_marks(id, Seen.of(marks), reason))
}

// ## Questions

pub fn inquiry(library: Library, id: Str) -> Inquiry {
  library.librarian.send(Server.asking.of_request(id))
}

pub fn askable_labels(library: Library, id: Str) -> List<Text> {
  inquiry(library, id).candidates.map(it => Text(it.label))
}

// Where the page would have no button, this makes up what the librarian saw.
pub fn asking_call(librarian: TestClient, id: Str, set: Str) -> calls.ExportCall<()> {
  listed = librarian.send(Server.asking.of_request(id)).candidates
  seen = listed.first_where(it => it.set == set) else Candidate {
    loan: status(librarian, id),
    set,
    label: "",
    owner: Flat(Owner {
      orchestra_name: "",
      marks: Marks { orchestra: "", made_on: on("01-10") },
      is_asking_too: false,
    }),
  }

  Server.asking.ask(Seen.of(seen))
}

pub fn ask_about(library: Library, id: Str, set: Str) {
  library.librarian.send(asking_call(library.librarian, id, set))
}

pub const cannot_ask = "That set can't be asked about for this request."

pub fn withdrawal_call(library: Library, id: Str, set: Str) -> calls.ExportCall<()> {
  Server.asking.withdraw(set, inquiry(library, id).asked[0].id)
}

pub fn known_by(who: TestClient, id: Str) -> Date? {
  who.send(Server.outlook.of_loan(id))?.known_by
}

// The call that Ann's screen would make now.
pub fn answer_call(library: Library, is_yes: Bool) -> calls.ExportCall<()> {
  shown = copy library.ann.send(Server.answers.waiting())[0]
  Server.answers.answer(shown.set, shown.question.id, is_yes)
}
