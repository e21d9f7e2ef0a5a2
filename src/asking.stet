// Librarians ask an orchestra to let its protected marks go, for a request that no set is free for.
import calls { Seen }
import format { Flat }
import time { Date }
import server/backend { Now, Staff, Tx }
import ./access { Viewer }
import ./calendar
import ./diary { Booking, Diary, Marks }
import ./ledger
import ./loans { Status }
import ./news
import ./owners { Demand, Owner }
import ./question_endings
import ./questions { Question, Standing }
import ./refusals
import ./state { State }

// A set that can be asked about, and whose marks it has.
pub data Candidate { loan: Status, key set: Text, label: Text, owner: Flat<Owner> }

// The last question about one set.
pub data Asked {
  key id: Text,
  set: Text,
  label: Text,
  orchestra_name: Text,
  answer_by: Date,
  standing: Standing,
}

// The first candidate is the app's proposal.
pub data Inquiry { asked: List<Asked> = [], candidates: List<Candidate> = [] }

export query of_request(staff: Staff, db: State, now: Now, id: Text) -> Inquiry {
  (librarian, today) = (access.librarian(staff), calendar.day_at(now))
  var demand = Demand.for_loan(db, librarian, id)
  Inquiry {
    asked: asked_for(db, librarian, id, today),
    candidates: askable(db, librarian, id, today)
      .map(set => candidate(db, librarian, edit demand, id, set)),
  }
}

pub fn proposal_for(
  db: State,
  librarian: Viewer,
  edit demand: Demand,
  id: Str,
  today: Date,
) -> Candidate? {
  candidate(db, librarian, edit demand, id, try askable(db, librarian, id, today).first())
}

pub fn asked_for(db: State, librarian: Viewer, id: Str, today: Date) -> List<Asked> {
  db.sets_of(access.loan(db, librarian, id).work).filter_map(set => {
    question = try access.questions(db, librarian, set).by_request.get(id)
    some(Asked {
      id: question.id,
      set,
      label: access.set(db, librarian, set).label,
      orchestra_name: access.orchestra(db, librarian, question.keeper).name,
      answer_by: question.answer_by,
      standing: question.standing(today),
    })
  })
}

// The sets that can be asked about for a request, with the soonest keep date first.
fn askable(db: State, librarian: Viewer, id: Str, today: Date) -> List<Text> {
  claim if succeeds {
    every set: Text { result.has(set) == may_ask(db, id, set, today) }
  }

  claim if succeeds {
    every i in 0..result.size {
      every j in i..result.size {
        is_kept_no_longer(db.diary_at(result[i]), db.diary_at(result[j]))
      }
    }
  }

  loan = access.loan(db, librarian, id)
  if loan.stage is not :requested or loan.terms.from < today { return [] }

  (wanted, sets) = (Booking { orchestra: loan.orchestra, terms: loan.terms }, db.sets_of(loan.work))
  if sets.any(set => makes_asking_needless(db, librarian, set, id, wanted, today)) { return [] }

  found = sets.filter(set => can_ask_about(db, librarian, set, id, wanted, today))
  prove every set in sets { not is_free_or_asked(db, set, id, wanted, today) }
  prove every set in found {
    sets.has(set) and is_worth_asking(db, set, id, wanted, today)
  }

  prove every set in sets {
    found.has(set) or not is_worth_asking(db, set, id, wanted, today)
  }

  prove every set: Text { found.has(set) == may_ask(db, id, set, today) }
  days = found.map(set => keep_day(db, librarian, set))
  order = List.filled_by(found.size, i => Int(i)).sorted_by(i => days[i])
  ranked = order.map(i => found[i])
  prove every at in 0..order.size { ranked[at] == found[order[at]] }
  prove every i in 0..found.size { order.has(i) }
  prove every set in found { ranked.has(set) }
  prove every set in ranked { found.has(set) }
  ranked
}

// Whether the set is free for the request, or is being asked about for it already.
fn makes_asking_needless(
  db: State,
  librarian: Viewer,
  set: Str,
  id: Str,
  wanted: Booking,
  today: Date,
) -> Bool {
  claim if succeeds { result == is_free_or_asked(db, set, id, wanted, today) }

  diary = access.diary(db, librarian, set)
  if diary.bookings.has(id) { panic("a waiting request is in no diary") }

  diary.obstacle_to(id, wanted, today) is none
    or access.questions(db, librarian, set).open_for(id, today) is not none
}

fn can_ask_about(
  db: State,
  librarian: Viewer,
  set: Str,
  id: Str,
  wanted: Booking,
  today: Date,
) -> Bool {
  claim if succeeds { result == is_worth_asking(db, set, id, wanted, today) }

  (diary, asked) = (access.diary(db, librarian, set), access.questions(db, librarian, set))
  marks = diary.marks else return false
  if marks.orchestra == wanted.orchestra or not marks.is_protected(wanted.terms.from) {
    return false
  }

  if asked.open_request(today) is not none or asked.by_request.get(id)?.is_refused == true {
    return false
  }

  _ = diary.let_go(id, wanted, today) catch _ { return false }
  true
}

fn keep_day(db: State, librarian: Viewer, set: Str) -> Date {
  claim if succeeds { db.diary_at(set).marks?.kept_until == result }

  access.diary(db, librarian, set).marks?.kept_until else panic("its marks are protected")
}

fn candidate(db: State, librarian: Viewer, edit demand: Demand, id: Str, set: Str) -> Candidate {
  claim if succeeds { db.diary_at(set).marks == result.owner.value.marks }

  loan = access.loan(db, librarian, id)
  marks = access.diary(db, librarian, set).marks else panic("only a marked set is asked about")
  Candidate {
    loan: Status(id, loan),
    set,
    label: access.set(db, librarian, set).label,
    owner: Flat(owners.owner_of(db, librarian, edit demand, loan.work, marks)),
  }
}

export mutation ask(staff: Staff, edit db: State, edit tx: Tx, seen: Seen<Candidate>) {
  claim if succeeds {
    may_ask(old db, seen.value.loan.id, seen.value.set, calendar.day_at(old tx.now))
  }

  // It's saved for that set and request alone, and is put to the orchestra whose marks they are.
  spec asked_set = seen.value.set
  spec request = seen.value.loan.id
  claim db.questions.differs_only_at((old db).questions, asked_set)
  claim db.questions_at(asked_set).differs_only_at((old db).questions_at(asked_set), request)
  claim if succeeds {
    db.questions_at(asked_set).by_request.get(request)?.keeper
      == (old db).diary_at(asked_set).marks?.orchestra
  }

  // An open question holds no set and changes no protection.
  claim db.differs_only_in_questions(old db)
  claim every other: Text {
    identical(db.questions.row(other), (old db).questions.row(other))
      or questions.only_asks(
        (old db).questions_at(other),
        db.questions_at(other),
        calendar.day_at(old tx.now),
      )
  }

  (librarian, today) = (access.librarian(staff), calendar.day_at(tx.now))
  (id, set) = (seen.value.loan.id, seen.value.set)
  if not askable(db, librarian, id, today).has(set) {
    fail calls.invalid("That set can't be asked about for this request.")
  }

  var demand = Demand.for_loan(db, librarian, id)
  current = candidate(db, librarian, edit demand, id, set)
  seen.check_unchanged(current)

  keeper = current.owner.value.marks.orchestra
  question = Question(tx.new_id(), keeper, current.loan.dates.from, today)
  asked = access.questions(db, librarian, set)
  prove asked.by_request.get(id) is not some(last) or last.standing(today) is :unanswered by {
    unfold is_worth_asking
  }

  updated = asked.with_question(id, question)
  prove questions.only_asks(asked, updated, today)
  db.put_questions(set, updated)
  news.question_asked(db, edit tx, set, question)
}

export mutation withdraw(staff: Staff, edit db: State, edit tx: Tx, set: Text, id: Text) {
  asked = access.questions(db, access.librarian(staff), set)
  request = asked.open_request(calendar.day_at(tx.now)) else fail refusals.no_such_question()
  if asked.by_request.get(request)?.id != id { fail refusals.no_such_question() }

  question_endings.end(edit db, edit tx, set, asked, request)
}

// ## What the claims mean

spec fn may_ask(db: State, id: Str, set: Str, today: Date) -> Bool {
  loan = db.loan_at(id) else return false
  wanted = Booking { orchestra: loan.orchestra, terms: loan.terms }
  loan.stage is :requested
    and today <= loan.terms.from
    and db.sets.row(set)?.work == loan.work
    and is_worth_asking(db, set, id, wanted, today)
    and every other: Text {
      db.sets.row(other)?.work != loan.work or not is_free_or_asked(db, other, id, wanted, today)
    }
}

spec fn is_free_or_asked(db: State, set: Str, id: Str, wanted: Booking, today: Date) -> Bool {
  opaque

  db.diary_at(set).is_free_for(wanted, today)
    or (db.questions_at(set).by_request.get(id) is some(question) and question.is_open(today))
}

spec fn is_worth_asking(db: State, set: Str, id: Str, wanted: Booking, today: Date) -> Bool {
  opaque

  diary = db.diary_at(set)
  diary.is_free_but_for_keep_date(wanted, today)
    and not diary.is_free_for(wanted, today)
    and diary.waiver is none
    and every request, question in db.questions_at(set).by_request {
      not question.is_open(today) and not (request == id and question.is_refused)
    }
}

spec fn is_kept_no_longer(first: Diary, second: Diary) -> Bool {
  first.marks?.kept_until is some(sooner)
    and second.marks?.kept_until is some(later)
    and sooner <= later
}
