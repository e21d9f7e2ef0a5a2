// Who may change a loan or a booking, and when a set may go out.
part of state

// The two exceptions are a job that releases a lapsed booking, and a keeper's yes.
fn Change.check_own_loans(self, edit tx: Tx) {
  only_own = @after.loans.all_changes(@before.loans, (id, was, now) => {
    ((was is none or was?.owner == @own_orchestra)
        and now is some(row)
        and row.owner == @own_orchestra)
      or (@is_unattended and is_release(was, now, @today))
      or @before.is_booked_by_yes(@after, id, was, now, @own_orchestra, @today)
  })

  kept = tx.keeps_rule("an orchestra only changes its own loans", only_own or @is_librarian)
  proved require kept
}

fn is_release(was: Private<Loan>?, now: Private<Loan>?, today: Date) -> Bool {
  loan = inside(was) else return false
  loan.has_lapsed(today) and inside(now) == loan.unbooked() and now?.owner == loan.orchestra
}

fn Change.check_daily_limit(self, edit tx: Tx) {
  is_within = @after.loans.all_changes(@before.loans, (_, was, now) => {
    was is not none
      or (now is some(row) and @after.requests_on(@today, row.owner) <= max_daily_requests)
  })

  tx.guard_rule("an orchestra only adds so many loans a day", is_within or @is_librarian)
}

// The same for diaries as `check_own_loans`, with the same two exceptions.
fn Change.check_own_bookings(self, edit tx: Tx) {
  only_own = @every_diary((set_id, was, now) => {
    diary.only_touches(@own_orchestra, was, now)
      or (@is_unattended and diary.only_drops_lapsed(was, now, @today))
      or @before.is_yes(set_id, was, now, @own_orchestra, @today)
  })

  kept = tx.keeps_rule(
    "an orchestra can't lend a set, or change another's booking or marks",
    only_own or @is_librarian,
  )
  proved require kept
}

fn Change.check_one_holder(self, edit tx: Tx) {
  kept = tx.keeps_rule(
    "a set comes back before it's sent again",
    @every_diary((_, was, now) => diary.comes_back_first(was, now)),
  )
  proved require kept
}

fn Change.check_nobody_cuts_in(self, edit tx: Tx) {
  kept = tx.keeps_rule(
    "nobody comes between an orchestra's marks and its next loan",
    @every_diary((_, was, now) => diary.nobody_cuts_in(was, now)),
  )
  proved require kept
}

fn Change.check_early_sending(self, edit tx: Tx) {
  kept = tx.keeps_rule(
    "a set doesn't go early over a request for its marks",
    @every_diary((set_id, was, now) => not @before.overrides_request(set_id, was, now, @today)),
  )
  proved require kept
}

// Whether the set has gone out and erased marks whose orchestra is waiting to borrow the work, for
// days that end between now and when it was due to go.
fn State.overrides_request(self, set_id: Str, was: Diary, now: Diary, today: Date) -> Bool {
  claim if result {
    was.marks?.orchestra is some(keeper)
      and now.marks?.orchestra != keeper
      and now.out is some(sent_id)
      and was.bookings.get(sent_id) is some(booking)
      and any id: Text {
        @loans.row(id)?.owner == keeper
          and @loan_at(id) is some(loan)
          and loan.stage is :requested
          and loan.work == @sets.row(set_id)?.work
          and today <= loan.terms.until < booking.terms.from
      }
  }

  owner = was.marks?.orchestra else return false
  sent = now.out else return false
  due = was.bookings.get(sent)?.terms.from else return false
  now.marks?.orchestra != owner and @loans.all_with_key(it => it.open, owner).keys().any(id => {
    inside(@loans.get(id)) is some(loan)
      and loan.stage is :requested
      and loan.work == @sets.get(set_id)?.work
      and today <= loan.terms.until < due
  })
}
