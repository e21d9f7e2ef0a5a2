// A slow, plain model of the library, written from NOTES.md. It shares some types with the server,
// and no code. To judge a change, it walks each box of parts through its loans in turn.
import time { Date }
import ./diary { Marks }
import ./loans { Dates }
import ./state { Cause, Stage }

pub type Caller = librarian | orchestra(Text)
pub type Refusal = invalid | forbidden | not_found

// An orchestra's yes to one loan, and the keep date that it had.
pub data Consent { keeper: Text, hire: Text, old_day: Date }

pub data Parts {
  label: Text,
  pencil: Marks? = none,
  is_withdrawn: Bool = false,
  consent: Consent? = none,
}

pub data Hire {
  id: Text,
  orchestra: Text,
  dates: Dates,
  stage: Stage = :requested,
  set: Text? = none,
}

pub data Loss { orchestra: Text, label: Text, day: Date, cause: Cause }
pub data Warning { orchestra: Text, label: Text, day: Date }

pub data Shortening { orchestra: Text, by: Caller, old_day: Date, new_day: Date? }

// Every question that was ever asked is kept.
pub type Fate = waiting | refused | agreed | ended

pub data Plea {
  id: Text,
  hire: Hire,
  set: Text,
  keeper: Text,
  last_day: Date,
  fate: Fate = :waiting,
}

pub data Shelves {
  today: Date,
  sets: Map<Text, Parts>,
  hires: Map<Text, Hire> = Map(),
  losses: List<Loss> = [],
  pleas: List<Plea> = [],
  returns: List<Warning> = [],  // each old keep date that has come back
}

pub fn Shelves.parts(self, set: Str) -> Parts { @sets.get(set) else panic("no such set") }
pub fn Shelves.hire(self, id: Str) -> Hire { @hires.get(id) else panic("no such loan") }

pub fn Shelves.requests_of(self, orchestra: Str) -> List<Hire> {
  @hires.values().filter(hire => hire.orchestra == orchestra and hire.stage is :requested)
}

fn refuse_unless(is_allowed: Bool, refusal: Refusal = :invalid) {
  if not is_allowed { fail refusal }
}

fn check_speaks_for(caller: Caller, orchestra: Str) {
  refuse_unless(caller is not :orchestra(own) or own == orchestra, :not_found)
}

// ## Looking ahead

// A loan, the marks that it will find, and the loans that will have made them. "" is the past.
// There's an `old_day` if those marks were let go for another loan.
pub data Turn { hire: Hire, finds: Marks?, made_by: List<Text>, old_day: Date? }

pub fn Turn.erases(self) -> Marks? {
  marks = try @finds
  if marks.orchestra == @hire.orchestra { return none }
  Marks { ..marks, kept_until: [marks.kept_until, @old_day].filter_map(day => day).max() }
}

pub fn Shelves.turns(self, set: Str) -> List<Turn> {
  waiting = @hires.values().filter(hire => hire.set == set and hire.stage is :booked | :out)
  var turns = List<Turn>(), pencil = @parts(set).pencil, made_by: List<Text> = [""]
  for hire in waiting.sorted_by(hire => hire.dates.from) {
    consent = @parts(set).consent
    old_day = if made_by.has("") and consent?.hire != hire.id { consent?.old_day } else { none }
    turns.push(Turn { hire, finds: pencil, made_by, old_day })
    if pencil?.orchestra != hire.orchestra { made_by.clear() }
    made_by.push(hire.id)
    pencil = marked_up(pencil, hire)
  }

  turns
}

fn marked_up(pencil: Marks?, hire: Hire) -> Marks {
  var promised: List<Date?> = [hire.dates.keep_until]
  if pencil?.orchestra == hire.orchestra { promised.push(pencil?.kept_until) }
  Marks {
    orchestra: hire.orchestra,
    made_on: hire.dates.until,
    kept_until: promised.filter_map(day => day).max(),
  }
}

fn is_kept(pencil: Marks?, day: Date) -> Bool {
  pencil?.kept_until is some(last_day) and day <= last_day
}

// Each loan starts after the one before it ends, erases nothing that's kept, and still gets any
// marks that it was to get `before`, if they're still made first.
fn Shelves.check_plan(self, before: Shelves, set: Str) {
  turns = @turns(set)
  for i, turn in turns {
    refuse_unless(i == 0 or turns[i - 1].hire.dates.until < turn.hire.dates.from)
    refuse_unless(not is_kept(turn.erases(), turn.hire.dates.from))
    refuse_unless(not @is_barred(set, turn.hire, turn.hire.dates.from))
    planned = before.turns(set).first_where(it => it.hire.id == turn.hire.id) else continue
    if planned.finds?.orchestra != turn.hire.orchestra { continue }

    for maker in planned.made_by {
      is_first = maker == "" or turns[..i].any(it => it.hire.id == maker)
      refuse_unless(not is_first or turn.made_by.has(maker))
    }
  }
}

fn Shelves.is_barred(self, set: Str, hire: Hire, first_day: Date) -> Bool {
  consent = @parts(set).consent else return false
  hire.id != consent.hire and hire.orchestra != consent.keeper and first_day <= consent.old_day
}

pub fn Shelves.dangers(self) -> List<Warning> {
  @sets.keys().flat_map(set => @turns(set).filter_map(turn => {
    turn.erases().map(marks => Warning {
      orchestra: marks.orchestra,
      label: @parts(set).label,
      day: turn.hire.dates.from,
    })
  }))
}

// Whether the set has marks of this loan's orchestra, which won't last until it could start.
pub fn Shelves.loses_marks_first(self, hire: Hire, set: Str) -> Bool {
  first_day = [hire.dates.from, @today].max() else never
  @parts(set).pencil?.orchestra == hire.orchestra and @turns(set).any(turn => {
    turn.erases()?.orchestra == hire.orchestra and turn.hire.dates.from < first_day
  })
}

// Whether the marks' orchestra could have them kept until after every loan in these tests.
pub fn Shelves.could_save_marks(self, set: Str) -> Bool {
  (owner, far_off) = (copy @parts(set).pencil?.orchestra else never, @today.plus_days(365))
  var trial = copy self
  trial.keep(:orchestra(owner), owner, set, far_off) catch _ { return false }
  true
}

// The sets that are free for a loan, with the best first.
pub fn Shelves.free_sets(self, id: Str) -> List<Turn> {
  @sets.keys().filter_map(set => @trying(id, set)).sorted_by(turn => preference(turn))
}

fn Shelves.trying(self, id: Str, set: Str) -> Turn? {
  var trial = copy self
  trial.place(id, set) catch _ { return none }
  trial.turns(set).first_where(turn => turn.hire.id == id)
}

// Whether the loan's keep date is all that keeps it from the set.
pub fn Shelves.needs_earlier_keep_date(self, id: Str, set: Str) -> Bool {
  var trial = copy self
  trial.hires[id] = Hire { ..@hire(id), dates: Dates { ..@hire(id).dates, keep_until: none } }
  @trying(id, set) is none and trial.trying(id, set) is not none
}

fn preference(turn: Turn) -> (Int, Int) {
  marks = turn.finds else return (2, 0)
  if turn.erases() is some(theirs) { return (3, unprotected_after(theirs).day_number()) }
  (if turn.made_by.has("") { 0 } else { 1 }, -marks.made_on.day_number())
}

pub fn unprotected_after(marks: Marks) -> Date {
  [marks.made_on, marks.kept_until else marks.made_on].max() else never
}

// ## Looking back

// The keep dates that are shorter than they were `before`, and that their orchestra has to hear of.
pub fn Shelves.shortenings(self, before: Shelves, by: Caller) -> List<Shortening> {
  var found = List<Shortening>()
  for id, was in before.hires {
    old_day = was.dates.keep_until else continue
    new_day = @hire(id).dates.keep_until
    if @hire(id).stage is :out or (new_day is some(day) and old_day <= day) { continue }
    if by is :librarian or was.stage is :booked {
      found.push(Shortening { orchestra: was.orchestra, by, old_day, new_day })
    }
  }

  for set, parts in before.sets {
    (was, pencil) = (parts.pencil else continue, @parts(set).pencil)
    old_day = was.kept_until else continue
    if old_day < @today or pencil?.orchestra != was.orchestra or is_kept(pencil, old_day) {
      continue
    }

    is_yes = @parts(set).consent is not none
    new_day = if is_kept(pencil, @today) or is_yes { pencil?.kept_until } else { none }
    found.push(Shortening { orchestra: was.orchestra, by, old_day, new_day })
  }

  found
}

// ## What happens overnight

pub fn Shelves.begin_day(edit self, today: Date) {
  @today = today
  for _, edit hire in @hires {
    if hire.stage is :booked and hire.dates.until < today {
      hire = Hire { ..hire, stage: :requested, set: none }
    }
  }

  @settle()
}

// ## What people do
// One that's refused may be left half done, so do it to a copy.

fn Shelves.check_dates(self, dates: Dates, old_first_day: Date?) {
  refuse_unless(dates.from <= dates.until <= (dates.keep_until else dates.until))
  refuse_unless(@today <= dates.until and (@today <= dates.from or dates.from == old_first_day))
}

fn Shelves.save(edit self, hire: Hire) {
  before = copy self
  @hires[hire.id] = hire
  if hire.set is some(set) { @check_plan(before, set) }
}

fn Shelves.pencil_in(edit self, set: Str, pencil: Marks?) {
  @sets[set] = Parts { ..@parts(set), pencil }
}

fn Shelves.rub_out(edit self, set: Str, cause: Cause) {
  parts = @parts(set)
  marks = parts.pencil else fail Refusal.invalid
  @losses.push(Loss { orchestra: marks.orchestra, label: parts.label, day: @today, cause })
  @pencil_in(set, none)
}

pub fn Shelves.request(edit self, caller: Caller, hire: Hire) {
  check_speaks_for(caller, hire.orchestra)
  @check_dates(hire.dates, none)
  @save(hire)
}

pub fn Shelves.book(edit self, id: Str, set: Str) {
  refuse_unless(@hire(id).set != set)
  @place(id, set)
}

fn Shelves.place(edit self, id: Str, set: Str) {
  hire = @hire(id)
  is_overdue = @turns(set).any(turn => turn.hire.stage is :out and turn.hire.dates.until < @today)
  refuse_unless(hire.stage is :requested | :booked and @today <= hire.dates.until)
  refuse_unless(not @parts(set).is_withdrawn and (hire.set == set or not is_overdue))
  from = [hire.dates.from, @today].max() else never
  @save(Hire { ..hire, stage: :booked, set, dates: Dates { ..hire.dates, from } })
}

pub fn Shelves.decline(edit self, id: Str) {
  refuse_unless(@hire(id).stage is :requested)
  @save(Hire { ..@hire(id), stage: :declined })
}

pub fn Shelves.cancel(edit self, caller: Caller, id: Str) {
  hire = @hire(id)
  check_speaks_for(caller, hire.orchestra)
  refuse_unless(hire.stage is :requested | :booked)
  @save(Hire { ..hire, stage: :canceled, set: none })
}

pub fn Shelves.redate(edit self, caller: Caller, id: Str, dates: Dates) {
  hire = @hire(id)
  check_speaks_for(caller, hire.orchestra)
  if dates == hire.dates { return }

  refuse_unless(hire.stage is :requested | :booked | :out)
  refuse_unless(hire.stage is not :out or dates == Dates { ..hire.dates, until: dates.until })
  only_keep_date = dates == Dates { ..hire.dates, keep_until: dates.keep_until }
  refuse_unless(caller is :librarian or hire.stage is :requested or only_keep_date, :forbidden)
  @check_dates(dates, hire.dates.from)
  @save(Hire { ..hire, dates })
}

pub fn Shelves.send(edit self, id: Str) {
  hire = @hire(id)
  (:booked, some(set)) = (hire.stage, hire.set) else fail Refusal.invalid
  turn = copy @turns(set)[0]
  refuse_unless(
    turn.hire.id == id and @today <= hire.dates.until and not is_kept(turn.erases(), @today)
  )
  refuse_unless(not @is_barred(set, hire, @today))
  if turn.erases() is some(theirs) {
    for waiting in @requests_of(theirs.orchestra) {
      refuse_unless(waiting.dates.until < @today or hire.dates.from <= waiting.dates.until)
    }

    @rub_out(set, :lent_on)
  }

  @pencil_in(set, marked_up(turn.finds, hire))
  from = [hire.dates.from, @today].min() else never
  @hires[id] = Hire { ..hire, stage: :out, dates: Dates { from, until: hire.dates.until } }
}

pub fn Shelves.take_back(edit self, id: Str, is_marked: Bool) {
  hire = @hire(id)
  (:out, some(set)) = (hire.stage, hire.set) else fail Refusal.invalid
  @pencil_in(set, @parts(set).pencil.map(marks => Marks { ..marks, made_on: @today }))
  if not is_marked { @rub_out(set, :returned_clean) }
  @hires[id] = Hire { ..hire, stage: :returned }
}

pub fn Shelves.keep(edit self, caller: Caller, orchestra: Str, set: Str, kept_until: Date?) {
  check_speaks_for(caller, orchestra)
  marks = @parts(set).pencil else fail Refusal.not_found
  refuse_unless(marks.orchestra == orchestra, :not_found)
  if kept_until == marks.kept_until { return }

  kept = Marks { ..marks, kept_until }
  refuse_unless(kept_until is none or is_kept(kept, @today))
  is_shortened = marks.kept_until is some(day) and @today <= day and not is_kept(kept, day)
  refuse_unless(not is_shortened or caller is not :librarian, :forbidden)
  refuse_unless(@parts(set).consent is none)
  ended_on = [marks.kept_until, @today.plus_days(-1)].filter_map(day => day).min()
  @pencil_in(set, if kept_until is none { Marks { ..marks, kept_until: ended_on } } else { kept })
  @check_plan(self, set)
}

pub fn Shelves.record(edit self, set: Str, marks: Marks) {
  refuse_unless(
    @parts(set).pencil is none and not @parts(set).is_withdrawn and marks.made_on <= @today
  )
  @pencil_in(set, marks)
  @check_plan(self, set)
}

pub fn Shelves.erase(edit self, set: Str, cause: Cause) {
  (pencil, next) = (@parts(set).pencil, copy @turns(set).first()?.hire)
  refuse_unless(next?.stage is not some(:out))
  if cause is :cleaned {
    refuse_unless(@parts(set).consent is none)
    refuse_unless(not is_kept(pencil, @today) and next?.orchestra != pencil?.orchestra)
  }

  @rub_out(set, cause)
}

pub fn Shelves.withdraw(edit self, set: Str, is_withdrawn: Bool) {
  refuse_unless(@turns(set).is_empty() and @parts(set).pencil is none)
  @sets[set] = Parts { ..@parts(set), is_withdrawn }
}

// ## Asking for marks to be let go

pub fn Shelves.open_pleas(self) -> List<Plea> {
  @pleas.filter(plea => plea.fate is :waiting and @today <= plea.last_day)
}

// The sets that can be asked about, with the one to propose first.
pub fn Shelves.askable(self, id: Str) -> List<Text> {
  hire = @hire(id)
  if hire.stage is not :requested or hire.dates.from < @today { return [] }
  if not @free_sets(id).is_empty() or @open_pleas().any(it => it.hire.id == id) { return [] }

  found = @sets.keys().filter(set => {
    var trial = copy self
    trial.pencil_in(set, @parts(set).pencil.map(marks => Marks { ..marks, kept_until: none }))
    trial.trying(id, set) is not none
      and @parts(set).consent is none
      and not @open_pleas().any(it => it.set == set)
      and not @pleas.any(it => it.set == set and it.hire.id == id and it.fate is :refused)
  })

  found.sorted_by(set => @parts(set).pencil?.kept_until else never)
}

pub fn Shelves.ask(edit self, plea_id: Str, id: Str, set: Str) {
  refuse_unless(@askable(id).has(set))
  (hire, keeper) = (copy @hire(id), copy @parts(set).pencil?.orchestra else never)
  last_day = [hire.dates.from, @today.plus_days(14) else never].min() else never
  @pleas.push(Plea { id: plea_id, hire, set, keeper, last_day })
}

pub fn Shelves.close(edit self, plea: Plea, fate: Fate) {
  refuse_unless(@open_pleas().has(plea), :not_found)
  @pleas[@pleas.find(plea) else never].fate = fate
}

pub fn Shelves.answer(edit self, caller: Caller, plea: Plea, is_yes: Bool) {
  refuse_unless(caller is not :librarian, :forbidden)
  check_speaks_for(caller, plea.keeper)
  @close(plea, if is_yes { :agreed } else { :refused })
  if not is_yes { return }

  marks = copy @parts(plea.set).pencil else never
  old_day = marks.kept_until else never
  kept_until = [old_day, plea.hire.dates.from.plus_days(-1) else never].min()
  @sets[plea.set] = Parts {
    ..@parts(plea.set),
    pencil: Marks { ..marks, kept_until },
    consent: Consent { keeper: plea.keeper, hire: plea.hire.id, old_day },
  }

  @place(plea.hire.id, plea.set)
}

pub fn Parts.date_to_return(self) -> Date? {
  [try @consent?.old_day, try @pencil?.kept_until].max()
}

// After anything at all has happened, this ends the questions and consents that it has overtaken.
pub fn Shelves.settle(edit self) {
  for plea in @open_pleas() {
    if @hire(plea.hire.id) != plea.hire or @parts(plea.set).pencil?.orchestra != plea.keeper {
      @close(plea, :ended) catch _ { never }
    }
  }

  for set, parts in copy @sets {
    consent = parts.consent else continue
    if parts.pencil is some(marks) and marks.orchestra == consent.keeper {
      if @hire(consent.hire).set == set { continue }

      day = parts.date_to_return() else never
      @pencil_in(set, Marks { ..marks, kept_until: day })
      @returns.push(Warning { orchestra: consent.keeper, label: parts.label, day })
    }

    @sets[set] = Parts { ..@parts(set), consent: none }
  }
}
