// People do things at random, both on the server and in the model of shelves.tests. The server has
// to accept just what the model does, refuse the rest in the same way, and show and mail each
// person what the model says.
import calls { Edit, Seen }
import format { Flat }
import random { Rng }
import time { Date }
import server/scenarios { Checkpoint, Reply, TestClient, checkpoint, wait }
import ../share/dates
import ./account { signed_in }
import ./answers
import ./asking
import ./catalog
import ./desk
import ./diary { Marks }
import ./dispatch { Parcel }
import ./lending { Choice, Effect, Victim }
import ./loans { Dates, Status }
import ./main { play }
import ./marks { Keep }
import ./masked { Survival }
import ./outlook { Outlook, Prospect }
import ./owners { Owner }
import ./people { invited }
import ./questions { Standing }
import ./requests { Request }
import ./sets { Reason }
import ./shelves { Caller, Hire, Parts, Plea, Refusal, Shelves, Shortening, Turn, Warning }
import ./slips { Pencil }
import ./state { Cause, Stage }
import ./testing/days { on }
import ./testing/fixture { open_library }
import ./testing/inbox { date_returned, reminder, reminder_without_advice, warning }
import ./testing/steps { add_orchestra, asking_call, decline, erase, redate, request }

data Customer { id: Text, name: Text, person: Text, client: TestClient }

// `due` has the last day of the protection.
data Reminded { due: Warning, text: Text }

data World {
  librarian: TestClient,
  customers: List<Customer>,
  work: Text,
  model: Shelves,
  opening: Checkpoint,
  warnings: List<Warning> = [],  // all that should have been mailed since the opening
  reminders: List<Reminded> = [],
  shortenings: List<Shortening> = [],
  told_own: Set<Text> = Set(),  // the booked loans that were told they'd get their own marks
  done: List<Text> = [],        // the kind of each action that was accepted
}

type Action =
  | request(Caller, orchestra: Text, Dates)
  | book(Hire, set: Text)
  | decline(Hire)
  | cancel(Caller, Hire)
  | redate(Caller, Hire, Dates)
  | send(Hire)
  | take_back(Hire, is_marked: Bool)
  | keep(Caller, orchestra: Text, set: Text, until: Date?)
  | record(set: Text, Marks)
  | erase(set: Text, Reason)
  | withdraw(set: Text, is_withdrawn: Bool)
  | ask(Hire, set: Text)
  | unask(Plea)
  | answer(Caller, Plea, is_yes: Bool)

fn open_world(labels: [Str]) -> World {
  library = open_library()
  plzen = add_orchestra(library.librarian, "Plzeň Opera")
  World {
    librarian: library.librarian,
    customers: [
      Customer { id: library.brno, name: "Brno Philharmonic", person: "ann", client: library.ann },
      Customer { id: library.zlin, name: "Zlín Sinfonia", person: "bo", client: library.bo },
      Customer {
        id: plzen,
        name: "Plzeň Opera",
        person: "cy",
        client: invited("cy", orchestra: plzen).0,
      },
    ],
    work: library.work,
    model: Shelves {
      today: on("03-01"),
      sets: Map.of(labels, label => (library.clean_set(label), Parts { label })),
    },
    opening: checkpoint(),
  }
}

fn World.customer(self, id: Str) -> Customer {
  @customers.first_where(it => it.id == id) else panic("no such orchestra")
}

fn World.client(self, caller: Caller) -> TestClient {
  if caller is :orchestra(id) { @customer(id).client } else { @librarian }
}

// A run can outlast a session, so everyone signs in each morning.
fn World.next_day(edit self) {
  wait(24h)
  known = @model.dangers()
  @model.begin_day(@in_days(1))
  @expect_warnings(known)
  @expect_reminders()
  @librarian = signed_in("admin")
  for edit customer in @customers { customer.client = signed_in(customer.person) }
  @check_screens()
}

// ## Choosing what happens

fn one_in(count: Int, edit rng: Rng) -> Bool { rng.below(count) == 0 }
fn one_of<T: Copy>(items: [T], edit rng: Rng) -> T { items[rng.below(items.size)] }
fn after(day: Date, days: Int) -> Date { day.plus_days(days) else never }

fn World.in_days(self, days: Int) -> Date { after(@model.today, days) }

fn World.open_hires(self) -> List<Hire> {
  @model.hires.values().filter(hire => hire.stage is :requested | :booked | :out)
}

// Usually the orchestra itself or a librarian, but it may be anyone.
fn World.acting_for(self, orchestra: Str, edit rng: Rng) -> Caller {
  match rng.below(7) {
    0 => :orchestra(one_of(@customers, edit rng).id)
    1..=3 => :orchestra(orchestra)
    else => :librarian
  }
}

// A few of these start yesterday.
fn World.any_dates(self, edit rng: Rng) -> Dates {
  from = @in_days(rng.below(13) - 1)
  until = after(from, rng.below(2))
  Dates {
    from,
    until,
    keep_until: if one_in(3, edit rng) { after(until, rng.below(4)) } else { none },
  }
}

fn World.change_of_dates(self, hire: Hire, edit rng: Rng) -> Action {
  (caller, later) =
    (@acting_for(hire.orchestra, edit rng), after(hire.dates.until, rng.below(6) - 1))
  match rng.below(5) {
    0 => :redate(caller, hire, Dates { ..hire.dates, until: later })
    1 => :redate(caller, hire, Dates { ..hire.dates, keep_until: later })
    2 => :redate(caller, hire, @any_dates(edit rng))
    else => :redate(:librarian, hire, @any_dates(edit rng))
  }
}

fn World.about_loan(self, hire: Hire, edit rng: Rng) -> Action {
  (set, has_lapsed) = (one_of(@model.sets.keys(), edit rng), hire.dates.until < @model.today)
  match (hire.stage, rng.below(24)) {
    (_, 0) => :cancel(@acting_for(hire.orchestra, edit rng), hire)
    (_, 1) => :decline(hire)
    (_, 2..=6) => @change_of_dates(hire, edit rng)
    (_, 7..=8) => :book(hire, set)
    (_, 9..=11) => :send(hire)
    (_, 12) | (:out, _) => :take_back(hire, is_marked: not one_in(6, edit rng))
    _ if has_lapsed => :cancel(@acting_for(hire.orchestra, edit rng), hire)
    (:booked, _) if hire.dates.from <= @model.today => :send(hire)
    (:booked, _) => @change_of_dates(hire, edit rng)
    else => :book(hire, set)
  }
}

fn World.about_set(self, set: Str, edit rng: Rng) -> Action {
  (parts, anyone) = (@model.parts(set), one_of(@customers, edit rng).id)
  until = if one_in(3, edit rng) { none } else { some(@in_days(rng.below(6) - 1)) }
  owner = copy parts.pencil?.orchestra else anyone
  match (parts.pencil, rng.below(10)) {
    (_, 0) => :keep(@acting_for(anyone, edit rng), anyone, set, until)
    (_, 1) | (none, 4..=6) => :withdraw(set, not parts.is_withdrawn)
    (_, 2) | (none, 7..=9) => :record(set, Marks {
      orchestra: anyone,
      made_on: @in_days(1 - rng.below(9)),
      kept_until: until,
    })
    (_, 3..=5) => :erase(set, one_of([Reason.cleaned, :cleaned, :accident, :mistake], edit rng))
    else => :keep(@acting_for(owner, edit rng), owner, set, until)
  }
}

fn World.any_action(self, edit rng: Rng) -> Action {
  if one_in(4, edit rng) {
    return @about_set(one_of(@model.sets.keys(), edit rng), edit rng)
  }

  if @open_hires().size < 8 {
    orchestra = one_of(@customers, edit rng).id
    return :request(@acting_for(orchestra, edit rng), orchestra, @any_dates(edit rng))
  }

  hires = if one_in(20, edit rng) { @model.hires.values() } else { @open_hires() }
  @about_loan(one_of(hires, edit rng), edit rng)
}

// Marks are kept for weeks here, so that requests are held up by them, and their keepers are asked.
fn World.crowded_action(self, edit rng: Rng) -> Action {
  (set, pleas) = (one_of(@model.sets.keys(), edit rng), @model.open_pleas())
  (parts, far_off) = (@model.parts(set), @in_days(6 + rng.below(18)))
  held_up = @open_hires().filter(hire => not @model.askable(hire.id).is_empty())
  match rng.below(12) {
    0..=1 if parts.pencil is some(marks) => :keep(:librarian, marks.orchestra, set, far_off)
    0..=1 => :record(set, Marks {
      orchestra: one_of(@customers, edit rng).id,
      made_on: @model.today,
      kept_until: far_off,
    })
    2..=4 if not held_up.is_empty() => {
      hire = one_of(held_up, edit rng)
      :ask(hire, one_of(@model.askable(hire.id), edit rng))
    }
    5 if not @open_hires().is_empty() => :ask(one_of(@open_hires(), edit rng), set)
    6..=7 if not pleas.is_empty() => @about_plea(
      one_of(if one_in(5, edit rng) { @model.pleas } else { pleas }, edit rng),
      edit rng,
    )
    8..=9 if parts.consent is some(consent) => {
      hire = @model.hire(consent.hire)
      if one_in(3, edit rng) {
        :cancel(@acting_for(hire.orchestra, edit rng), hire)
      } else {
        @about_loan(hire, edit rng)
      }
    }
    else => @any_action(edit rng)
  }
}

fn World.about_plea(self, plea: Plea, edit rng: Rng) -> Action {
  match rng.below(8) {
    0 => :unask(plea)
    1 => @about_loan(@model.hire(plea.hire.id), edit rng)
    2..=3 => :answer(@acting_for(plea.keeper, edit rng), plea, is_yes: one_in(2, edit rng))
    else => :answer(:orchestra(plea.keeper), plea, is_yes: not one_in(5, edit rng))
  }
}

// ## Doing it

fn status_of(hire: Hire) -> Status {
  Status { id: hire.id, stage: hire.stage, set: hire.set, dates: hire.dates }
}

// Where the page would have no button, this makes up what the librarian saw.
fn World.on_server(self, action: Action) -> Reply {
  match action {
    :request(caller, orchestra, dates) =>
      @client(caller).post_call(Server.requests.add(@work, Request { dates, orchestra }))
    :book(hire, set) => {
      choice = @librarian.send(Server.lending.choices(hire.id)).first_where(it => it.set == set)
        else Choice { loan: status_of(hire), set, label: "", effect: :clean }
      @librarian.post_call(Server.lending.book(Seen.of(choice)))
    }
    :decline(hire) => @librarian.post_call(Server.lending.decline(Seen.of(status_of(hire)), ""))
    :cancel(caller, hire) =>
      @client(caller).post_call(Server.requests.cancel(Seen.of(status_of(hire))))
    :redate(caller, hire, dates) =>
      @client(caller).post_call(Server.requests.change_dates(hire.id, Edit.of(hire.dates, dates)))
    :send(hire) => {
      parcel = @librarian.send(Server.dispatch.parcel(hire.id))
        else Parcel { loan: status_of(hire), erases: none, days_early: 0, problem: none }
      @librarian.post_call(Server.dispatch.send(Seen.of(parcel)))
    }
    :take_back(hire, is_marked) =>
      @librarian.post_call(Server.dispatch.take_back(Seen.of(status_of(hire)), is_marked))
    :keep(caller, orchestra, set, until) => {
      change = Edit.of(Keep { until: @model.parts(set).pencil?.kept_until }, Keep { until })
      @client(caller).post_call(Server.marks.keep(set, orchestra, change))
    }
    :record(set, marks) => @librarian.post_call(
      Server.sets.record_marks(set, marks.orchestra, marks.made_on, marks.kept_until)
    )
    :erase(set, reason) => {
      marks = @model.parts(set).pencil else Marks { orchestra: "", made_on: @model.today }
      @librarian.post_call(Server.sets.erase_marks(set, Seen.of(marks), reason))
    }
    :withdraw(set, is_withdrawn) =>
      @librarian.post_call(Server.sets.set_withdrawn(set, is_withdrawn))
    :ask(hire, set) => @librarian.post_call(asking_call(@librarian, hire.id, set))
    :unask(plea) => @librarian.post_call(Server.asking.withdraw(plea.set, plea.id))
    :answer(caller, plea, is_yes) =>
      @client(caller).post_call(Server.answers.answer(plea.set, plea.id, is_yes))
  }
}

fn in_model(take model: Shelves, action: Action, new_id: Str) -> Shelves fails Refusal {
  match action {
    :request(caller, orchestra, dates) =>
      model.request(caller, Hire { id: new_id, orchestra, dates })
    :book(hire, set) => model.book(hire.id, set)
    :decline(hire) => model.decline(hire.id)
    :cancel(caller, hire) => model.cancel(caller, hire.id)
    :redate(caller, hire, dates) => model.redate(caller, hire.id, dates)
    :send(hire) => model.send(hire.id)
    :take_back(hire, is_marked) => model.take_back(hire.id, is_marked)
    :keep(caller, orchestra, set, until) => model.keep(caller, orchestra, set, until)
    :record(set, marks) => model.record(set, marks)
    :erase(set, reason) => model.erase(set, Cause.from_name(reason.name) else never)
    :withdraw(set, is_withdrawn) => model.withdraw(set, is_withdrawn)
    :ask(hire, set) => model.ask(new_id, hire.id, set)
    :unask(plea) => model.close(plea, :ended)
    :answer(caller, plea, is_yes) => model.answer(caller, plea, is_yes)
  }

  model.settle()
  model
}

table status_for(refusal: Refusal) -> Int {
  :invalid   => 400
  :forbidden => 403
  :not_found => 404
}

fn caller_of(action: Action) -> Caller {
  match action {
    :request(caller, _, _) | :cancel(caller, _) | :redate(caller, _, _) | :keep(caller, _, _, _) =>
      caller
    :answer(caller, _, _) => caller
    else => :librarian
  }
}

fn World.new_id(self, action: Action, reply: Reply) -> Text {
  :ask(hire, set) = action else return reply.body.replace(`"`, "")
  @librarian.send(Server.asking.of_request(hire.id)).asked.first_where(it => it.set == set)?.id
    else ""
}

fn World.attempt(edit self, action: Action) {
  (reply, before) = (@on_server(action), copy @model)
  id = @new_id(action, reply)
  @model = in_model(@model, action, id) catch refusal {
    expect reply.status() == status_for(refusal)
    return
  }

  expect reply.status() == 200
  @done.push(action.name)
  @expect_warnings(before.dangers())
  @shortenings.append(@model.shortenings(before, caller_of(action)))
  @check_promises(action)
  @check_screens()
}

fn World.expect_warnings(edit self, known: [Warning]) {
  @warnings.append(@model.dangers().filter(danger => not known.has(danger)))
}

// No date here is 30 days ahead, so every protection is about to end.
fn World.expect_reminders(edit self) {
  for set, parts in copy @model.sets {
    marks = parts.pencil else continue
    day = marks.kept_until else continue
    if parts.consent is not none { continue }
    if day < @model.today or @survival(set).held_for is not none { continue }

    due = Warning { orchestra: marks.orchestra, label: parts.label, day }
    if @reminders.last_where(it => it.due.label == parts.label)?.due == due { continue }

    text = if @model.could_save_marks(set) {
      reminder(parts.label, day)
    } else {
      reminder_without_advice(parts.label, day)
    }

    @reminders.push(Reminded { due, text })
  }
}

// Whatever the rules are, an orchestra that's told that it will get its own marks does get them,
// unless they're lost by mishap or it sends the set back clean.
fn World.check_promises(edit self, action: Action) {
  match action {
    :book(hire, _) => _ = @told_own.swap_remove(hire.id)
    :answer(_, plea, true) => _ = @told_own.swap_remove(plea.hire.id)
    :take_back(hire, false) => @told_own.retain(id => @model.hire(id).set != hire.set)
    :erase(set, :accident | :mistake) => @told_own.retain(id => @model.hire(id).set != set)
    else => {}
  }

  for hire in @open_hires().filter(hire => hire.stage is :booked) {
    outlook = @customer(hire.orchestra).client.send(Server.outlook.of_loan(hire.id))
    if outlook?.prospect is some(:own(_)) { _ = @told_own.add(hire.id) }
    if @told_own.has(hire.id) {
      expect @model.parts(hire.set else never).pencil?.orchestra == hire.orchestra
    }
  }
}

// ## What people are shown

fn World.check_screens(self) {
  wait(2s)  // for the mail
  @check_marks_are_real()
  @check_desk()
  for hire in @open_hires().filter(hire => hire.stage is not :out) { @check_choices(hire) }
  for hire in @open_hires() { @check_slip(hire) }
  for customer in @customers {
    own = @model.hires.values().filter(hire => hire.orchestra == customer.id)
    expect customer.client.send(Server.loans.list()).map(loan => loan.status) == own.map(status_of)
    expect customer.client.send(Server.catalog.list())[0].has_own_marks
      == @model.sets.any((_, parts) => parts.pencil?.orchestra == customer.id)
    @check_mail(customer)
    @check_questions(customer)
  }
}

// Whatever the rules are, the marks that a loan is said to find are in the set, or are to be made
// by a loan that can still be sent. This asks only the server.
fn World.check_marks_are_real(self) {
  stock = @librarian.send(Server.sets.of_work(@work))
  for loan in @open_hires().map(hire => @librarian.send(Server.loans.one(hire.id))) {
    for choice in @librarian.send(Server.lending.choices(loan.status.id)) {
      owner = match choice.effect {
        :own(_) | :own_to_come(_) => loan.orchestra_name
        :erases(theirs) => theirs.owner.value.orchestra_name
        :clean | :unavailable(_) => continue
      }

      set = stock.first_where(it => it.id == choice.set) else panic("no such set")
      expect set.marks?.orchestra_name == owner or set.bookings.any(it => {
        it.loan != loan.status.id and it.orchestra_name == owner and @model.today <= it.terms.until
      })
    }
  }
}

fn World.choice_for(self, turn: Turn) -> Choice {
  set = turn.hire.set else never
  effect: Effect = match turn.erases() else turn.finds {
    none => :clean
    some(marks) if turn.erases() is none => if turn.made_by.has("") {
      :own(marks.made_on)
    } else {
      :own_to_come(marks.made_on)
    }
    some(marks) => :erases(Victim {
      owner: Flat(Owner {
        orchestra_name: @customer(marks.orchestra).name,
        marks,
        is_asking_too: not @model.requests_of(marks.orchestra).is_empty(),
      }),
      unprotected_after: shelves.unprotected_after(marks),
    })
  }

  Choice { loan: status_of(@model.hire(turn.hire.id)), set, label: @model.parts(set).label, effect }
}

// The librarian is offered each free set, and the orchestra is told about the best or the booked
// one.
fn World.check_choices(self, hire: Hire) {
  free = @model.free_sets(hire.id).map(turn => @choice_for(turn))
  listed = @librarian.send(Server.lending.choices(hire.id))
  expect listed.size == @model.sets.count((_, parts) => not parts.is_withdrawn)
  expect listed[..free.size] == free
  expect listed[free.size..].all(choice => choice.effect is :unavailable(_))
  for choice in listed {
    expect (choice.effect is :unavailable(reason) and reason.contains("can't be kept that long"))
      == @model.needs_earlier_keep_date(hire.id, choice.set)
  }

  outlook = @customer(hire.orchestra).client.send(Server.outlook.of_loan(hire.id))
  theirs = free.first_where(choice => hire.set is none or choice.set == hire.set)
  expect outlook?.prospect
    == if hire.dates.until < @model.today { none } else { some(prospect_of(theirs)) }
  expect outlook?.known_by == @model.open_pleas().first_where(it => it.hire.id == hire.id)?.last_day
  if outlook is some(shown) { @check_notes(hire, shown) }
}

// An orchestra that isn't to get its own marks reads what's to become of them, and is only advised
// to change a keep date that's in the way.
fn World.check_notes(self, hire: Hire, shown: Outlook) {
  for set, parts in @model.sets {
    notes = shown.notes.filter(note => note.contains("et {parts.label}"))
    doomed = "Your marks in set {parts.label} are due to be erased before then."
    if shown.prospect is :own(_) or (hire.set is not none and hire.set != set) {
      expect notes.is_empty()
    } else if @model.loses_marks_first(hire, set) {
      expect notes == [doomed]
    } else if parts.pencil?.orchestra == hire.orchestra {
      expect notes.size == 1 and notes[0].starts_with("Your marks are in")
      expect notes[0].contains("can't be kept that long")
        == @model.needs_earlier_keep_date(hire.id, set)
    } else if shown.prospect is :none_free and @model.needs_earlier_keep_date(hire.id, set) {
      expect notes == ["Set {parts.label} is free with an earlier keep date, or none."]
    } else {
      expect notes.is_empty()
    }
  }
}

fn prospect_of(best: Choice?) -> Prospect {
  choice = best else return :none_free
  match choice.effect {
    :own(_) => :own(choice.label)
    :own_to_come(_) => :own_to_come(choice.label)
    :clean => :clean
    else => :used
  }
}

fn World.check_desk(self) {
  shown = @librarian.send(Server.desk.overview())
  expect [shown.requests.size, shown.booked.size, shown.out.size]
    == [Stage.requested, :booked, :out].map(stage => @open_hires().count(it => it.stage == stage))
  for waiting in shown.requests {
    best = copy @model.free_sets(waiting.loan.status.id).first()
    expect waiting.proposal == best.map(turn => @choice_for(turn))
    @check_inquiry(waiting)
  }

  for booked in shown.booked { @check_parcel(booked.parcel) }
}

fn World.check_inquiry(self, waiting: desk.WaitingRequest) {
  id = waiting.loan.status.id
  candidates = @librarian.send(Server.asking.of_request(id)).candidates
  expect waiting.to_ask == candidates.first()
  expect candidates.map(it => (it.set, some(it.owner.value.marks)))
    == @model.askable(id).map(set => (set, @model.parts(set).pencil))
  for owner in candidates.map(it => it.owner.value) {
    expect owner.is_asking_too != @model.requests_of(owner.marks.orchestra).is_empty()
  }

  asked = @model.sets.keys().filter_map(set => {
    plea = try @model.pleas.last_where(it => it.hire.id == id and it.set == set)
    standing: Standing = match plea.fate {
      :agreed | :ended => return none
      :refused => :refused
      :waiting => if plea.last_day < @model.today { :unanswered } else { :open }
    }

    some((set, @customer(plea.keeper).name, standing))
  })

  expect waiting.asked.map(it => (it.set, it.orchestra_name, it.standing)) == asked
}

fn World.check_questions(self, customer: Customer) {
  shown = customer.client.send(Server.answers.waiting())
  due = @model.open_pleas().filter(plea => plea.keeper == customer.id)
  expect shown.map(it => (it.set, it.question.first_day, it.question.answer_by)).sorted()
    == due.map(it => (it.set, it.hire.dates.from, it.last_day)).sorted()
}

fn World.check_parcel(self, parcel: Parcel) {
  sent = in_model(@model, :send(@model.hire(parcel.loan.id)), "") catch _ {
    expect parcel.problem is not none
    return
  }

  loser = sent.losses.get(@model.losses.size).map(loss => @customer(loss.orchestra))
  expect parcel.problem is none and parcel.erases?.owner.value.orchestra_name == loser?.name
  hire = @model.hire(parcel.loan.id)
  expect parcel.erases?.unprotected_after
    == @model.turns(hire.set else never)[0].erases().map(marks => shelves.unprotected_after(marks))
  expect parcel.erases?.owner.value.is_asking_too
    == loser.map(it => not @model.requests_of(it.id).is_empty())
}

// A slip says what the model finds when it sends the set.
fn World.check_slip(self, hire: Hire) {
  found = @librarian.send(Server.slips.of_loan(hire.id))
  sent = if hire.stage is :out {
    copy @model
  } else {
    in_model(@model, :send(hire), "") catch _ {
      expect found is none
      return
    }
  }

  (slip, set) = (found else panic("it has no slip"), hire.set else never)
  pencil: Pencil? = match @model.parts(set).pencil {
    _ if hire.stage is :out => none
    none => :clean
    some(marks) if sent.losses == @model.losses => :left_in(marks.made_on)
    some(marks) => :rubbed_out(marks.made_on)
  }

  keep_date = sent.parts(set).pencil?.kept_until
  expect slip.orchestra_name == @customer(hire.orchestra).name
    and slip.set_label == @model.parts(set).label
  expect slip.due_back == sent.hire(hire.id).dates.until and slip.pencil == pencil
  expect slip.protected_until
    == if keep_date is some(day) and @model.today <= day { keep_date } else { none }
}

// Each orchestra is shown just the marks that are really there, with the dates that it was
// promised, and a record of all that have gone.
fn World.check_reports(self) {
  for customer in @customers {
    report = customer.client.send(Server.marks.report())
    real = @model.sets.keys().filter(set => @model.parts(set).pencil?.orchestra == customer.id)
    expect report.surviving.map(own => (own.set, own.survival))
      == real.map(set => (set, @survival(set)))

    lost = @model.losses.filter(loss => loss.orchestra == customer.id).reversed()
    expect report.erased.map(gone => (gone.name.label, gone.erased_on, gone.cause))
      == lost.map(loss => (loss.label, loss.day, loss.cause))
  }
}

fn World.survival(self, set: Str) -> Survival {
  (marks, line) = (@model.parts(set).pencil else never, @model.turns(set).map(turn => turn.hire))
  next = line.first_where(hire => hire.stage is :booked)
  Survival {
    made_on: marks.made_on,
    kept_until: marks.kept_until,
    is_with_them: line.any(hire => hire.stage is :out),
    held_for: if next?.orchestra == marks.orchestra { next?.dates.from } else { none },
    erased_on: line.first_where(hire => hire.orchestra != marks.orchestra)?.dates.from,
    returns_to: @model.parts(set).date_to_return(),
  }
}

// This runs after each change, so a warning has to come at once, and before any sending.
fn World.check_mail(self, customer: Customer) {
  letters = @opening.outgoing_calls("MAIL {customer.person}@example.com")
  mail = letters.map(letter => Text(letter.body.lines()[0]))
  for line in mail + letters.map(letter => letter.header("subject")) {
    expect line.contains("Asrael") and line.contains("Suk")
  }

  due = @warnings.filter(it => it.orchestra == customer.id).map(it => warning(it.label, it.day))
  expect mail.filter(line => line.contains("another orchestra")).sorted() == due.sorted()
  ending = @reminders.filter(it => it.due.orchestra == customer.id).map(it => it.text)
  expect mail.filter(line => line.starts_with("Your marks in")).sorted() == ending.sorted()
  expect mail.count(line => line.starts_with("There are no marks of yours"))
    == @model.losses.count(loss => loss.orchestra == customer.id)
  @check_shortenings(customer, mail.filter(line => line.contains("the keep date of")))
  pleas = @model.pleas.filter(plea => plea.keeper == customer.id)
  expect mail.count(line => line.contains("Would you let them go")) == pleas.size
  expect mail.count(line => line.contains("That question has ended"))
    == pleas.count(plea => plea.fate is :ended)
  expect mail.filter(line => line.starts_with("The loan that you let")).sorted()
    == @model.returns
      .filter(it => it.orchestra == customer.id)
      .map(it => date_returned(it.label, it.day))
      .sorted()
  for other in @customers.filter(other => other.id != customer.id) {
    expect not letters.any(letter => letter.contains(other.name) or letter.contains(other.id))
  }
}

// Each has one mail, which says who did it, what the date was and what it is.
fn World.check_shortenings(self, customer: Customer, mail: [Text]) {
  due = @shortenings.filter(it => it.orchestra == customer.id)
  expect mail.size == due.size
  for i, it in due {
    now = it.new_day.map(day => "is now {dates.day(day)}") else "now there's none"
    who = if it.by is :librarian { "The library" } else { "{customer.person}@example.com" }
    expect mail[i].starts_with(who)
    expect mail[i].contains("It was {dates.day(it.old_day)}, and {now}.")
  }
}

test "whatever people do, the server agrees with a plain model of the shelves" with scenarios {
  set_time_limit(5m)
  var rng = random.new(each(0..8))
  play(() => {
    var world = open_world(["A", "B", "C"])
    for _ in 0..400 {
      if one_in(14, edit rng) {
        world.next_day()
      } else {
        world.attempt(world.any_action(edit rng))
      }

      world.check_reports()
    }

    expect world.done.count(kind => kind == "send") >= 5
    for kind in ["redate", "cancel", "take_back", "keep", "record", "erase"] {
      expect world.done.has(kind)
    }
  })
}

test "the server agrees with the model in a crowded library too, where keepers are asked"
    with scenarios {
  set_time_limit(5m)
  var rng = random.new(each(0..8))
  play(() => {
    var world = open_world(["A", "B"])
    for _ in 0..500 {
      if one_in(18, edit rng) {
        world.next_day()
      } else {
        world.attempt(world.crowded_action(edit rng))
      }

      world.check_reports()
    }

    expect world.model.pleas.any(plea => plea.fate is :agreed)
    expect world.model.pleas.any(plea => plea.fate is :ended | :refused)
    expect not world.model.returns.is_empty()
  })
}
