import calls { Seen }
import server/scenarios { wait }
import ./answers { agreed, wait_until }
import ./asking { Impasse, cancel_loan, from_now, next_year }
import ./catalog { WorkDetails }
import ./diary { on }
import ./dispatch { return_loan, send_loan }
import ./fixture { Library, open_library }
import ./lending { book_set }
import ./main { play }
import ./marks { Keep }
import ./news { mail_to }
import ./orchestras { OrchestraDetails }
import ./requests { redate, request, status }
import ./sets { SetDetails }

with scenarios

const brno_address = "Komenského náměstí 8, 602 00 Brno"
const full_set = "Score, winds, strings 8.7.6.5.4"
const in_may_2025 = Date.of(2025, 5, 20) else never

// The library with Brno's address, an edition of Asrael, and its clean set A.
fn stocked(
  address: Str = brno_address,
  edition: Str = "Supraphon 1987",
  contents: Str = full_set,
) -> (Library, Text) {
  base = open_library()
  name = "Brno Philharmonic"
  _ = base.librarian.send(
    Server.orchestras.update(
      base.brno,
      calls.Edit.of(OrchestraDetails { name }, OrchestraDetails { name, address }),
    )
  )
  work = base.librarian.send(Server.catalog.add(WorkDetails {
    composer: "Suk",
    title: "Asrael",
    edition,
  }))

  (
    Library { ..base, work },
    base.librarian.send(Server.sets.add(work, SetDetails { label: "A", contents })),
  )
}

fn mark(library: Library, set: Str, orchestra: Str, kept_until: Date?) {
  library.librarian.send(Server.sets.record_marks(set, orchestra, in_may_2025, kept_until))
}

// Returns Brno's loan for 8–20 March.
fn booked_for_march(library: Library, set: Str, keep: Str? = "12-31") -> Text {
  id = request(library, library.ann, "03-08", "03-20", keep: keep)
  book_set(library, id, set)
  id
}

fn slip_of(library: Library, id: Str) -> Slip? { library.librarian.send(Server.slips.of_loan(id)) }

test "a librarian can open the slip of a clean set, which changes nothing and mails nobody" {
  play(() => {
    (library, set) = stocked()
    id = booked_for_march(library, set)
    (loan, shelved, since) = (status(library.ann, id), library.set(set), from_now())
    expect slip_of(library, id) == Slip {
      orchestra_name: "Brno Philharmonic",
      address: brno_address,
      composer: "Suk",
      title: "Asrael",
      edition: "Supraphon 1987",
      set_label: "A",
      contents: full_set,
      due_back: on("03-20"),
      protected_until: on("12-31"),
      pencil: :clean,
    }

    expect status(library.ann, id) == loan and library.set(set) == shelved
    expect ["ann", "bo", "admin"].all(name => mail_to(name, since).is_empty())
    expect library.ann.send(Server.slips.of_loan(id)) fails e and e.kind is :forbidden
  })
}

test "own marks are left in, with the later of their keep date and the loan's, unless it has passed" {
  play(() => {
    (library, set) = stocked()
    (of_marks, of_loan, expected) = each<(Date?, Str?, Date?)>(
      (some(next_year("03-01")), some("12-31"), some(next_year("03-01"))),
      (some(on("06-30")), some("12-31"), some(on("12-31"))),
      (some(on("03-01")), none, some(on("03-01"))),
      (some(on("02-28")), none, none),
      (some(on("01-31")), none, none),
      (none, none, none),
    )

    mark(library, set, library.brno, of_marks)
    slip = slip_of(library, booked_for_march(library, set, keep: of_loan)) else never
    expect slip.pencil == :left_in(in_may_2025) and slip.protected_until == expected
  })
}

test "another orchestra's marks are rubbed out, and the slip doesn't say whose they were" {
  play(() => {
    (library, set) = stocked()
    id = booked_for_march(library, set)
    clean = slip_of(library, id) else never
    mark(library, set, library.zlin, on("01-31"))
    expect slip_of(library, id) == Slip { ..clean, pencil: :rubbed_out(in_may_2025) }
  })
}

test "the slip of a set that's out has the dates on record, and there's none once it's back" {
  play(() => {
    (library, set) = stocked()
    id = booked_for_march(library, set)
    before = slip_of(library, id) else never
    send_loan(library, id)
    expect slip_of(library, id) == Slip { ..before, pencil: none }

    redate(library.librarian, id, "03-01", "03-27")
    change = calls.Edit.of(Keep { until: on("12-31") }, Keep { until: next_year("06-30") })
    _ = library.ann.send(Server.marks.keep(set, none, change))
    expect slip_of(library, id)
      == Slip { ..before, due_back: on("03-27"), protected_until: next_year("06-30"), pencil: none }
    return_loan(library, id)
    expect slip_of(library, id) is none
  })
}

test "an overdue set still has a slip, which doesn't give a keep date that has passed" {
  play(() => {
    (library, set) = stocked()
    id = booked_for_march(library, set, keep: "03-21")
    send_loan(library, id)
    slip = slip_of(wait_until(library, "03-22"), id) else never
    expect slip.due_back == on("03-20") and slip.protected_until is none
  })
}

test "a loan has no slip until its set is back from the one before" {
  play(() => {
    (library, set) = stocked()
    (march, june) =
      (booked_for_march(library, set), request(library, library.ann, "06-01", "06-10"))
    book_set(library, june, set)
    expect slip_of(library, june) is none
    send_loan(library, march)
    expect slip_of(library, june) is none

    later = wait_until(library, "03-20")
    return_loan(later, march)
    slip = slip_of(later, june) else never
    expect slip.pencil == :left_in(on("03-20"))
    expect slip.due_back == on("06-10") and slip.protected_until == on("12-31")
  })
}

test "a request has no slip, and nor has a loan that's declined or canceled" {
  play(() => {
    (library, set) = stocked()
    waiting = request(library, library.ann, "04-01", "04-10")
    expect slip_of(library, waiting) is none
    library.librarian.send(Server.lending.decline(Seen.of(status(library.ann, waiting)), ""))
    expect slip_of(library, waiting) is none

    booked = booked_for_march(library, set)
    cancel_loan(library.ann, booked)
    expect slip_of(library, booked) is none
  })
}

test "there's no slip while protected marks, or a request for them, hold the set back" {
  play(() => {
    (library, set) = stocked()
    mark(library, set, library.zlin, on("03-01"))
    id = booked_for_march(library, set)
    expect slip_of(library, id) is none
    wait(24h)
    expect slip_of(library, id) is not none
    _ = request(library, library.bo, "03-03", "03-05")
    expect slip_of(library, id) is none
  })
}

test "marks that are let go have their shortened date on their own slip, and none on the borrower's" {
  play(() => {
    Impasse { library, a, june, .. } = agreed()
    own = booked_for_march(library, a, keep: none)
    expect slip_of(library, own)?.protected_until == on("05-31")
    cancel_loan(library.ann, own)

    slip = slip_of(wait_until(library, "06-01"), june) else never
    expect slip.pencil == :rubbed_out(on("01-10")) and slip.protected_until is none
  })
}
