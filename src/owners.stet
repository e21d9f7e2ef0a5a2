// What a librarian reads about an orchestra, before erasing its marks or asking it to let them go.
import ./access { Viewer }
import ./diary { Marks }
import ./state { State }

// A record that has one of these holds it as a `format.Flat`, so that these fields are among its
// own in a reply.
pub data Owner {
  orchestra_name: Text,
  marks: Marks,
  is_asking_too: Bool,  // It has a request waiting for the same work.
}

pub fn owner_of(
  db: State,
  librarian: Viewer,
  edit demand: Demand,
  work_id: Str,
  marks: Marks,
) -> Owner {
  claim if succeeds {
    result.marks == marks and db.orchestra_at(marks.orchestra)?.name == result.orchestra_name
  }

  Owner {
    orchestra_name: access.orchestra(db, librarian, marks.orchestra).name,
    marks,
    is_asking_too: demand.has(db, librarian, marks.orchestra, work_id),
  }
}

// The works that each orchestra has a request waiting for, which no index may say. An orchestra's
// loans are read when it first comes up, and only then. It doesn't follow changes, so make a new
// one for each call.
pub type Demand { only_work: Text?, works_of: Map<Text, Set<Text>> = Map() }

pub fn Demand.for_all_loans() -> Demand { Demand { only_work: none } }

// This is quicker, since it only looks for that loan's work, and stops once it has found it.
pub fn Demand.for_loan(db: State, librarian: Viewer, id: Str) -> Demand {
  Demand { only_work: access.loan(db, librarian, id).work }
}

fn Demand.covers(self, work_id: Str) -> Bool { @only_work is none or @only_work == work_id }

fn Demand.has(edit self, db: State, librarian: Viewer, orchestra: Str, work_id: Str) -> Bool {
  if not @covers(work_id) { panic("one loan's Demand is only asked about its work") }
  if not @works_of.has(orchestra) {
    @works_of[orchestra] = @requested_by(db, librarian, orchestra)
  }

  (@works_of.get(orchestra) else never).has(work_id)
}

fn Demand.requested_by(self, db: State, librarian: Viewer, orchestra: Str) -> Set<Text> {
  var works = Set<Text>()
  for row in db.loans.all_with_key(it => it.open, orchestra) {
    row.read(stored => {
      loan = access.open(librarian, stored) else panic("a librarian can open any loan")
      if loan.stage is :requested and @covers(loan.work) { _ = works.add(loan.work) }
    })

    if @only_work is not none and not works.is_empty() { break }
  }

  works
}
