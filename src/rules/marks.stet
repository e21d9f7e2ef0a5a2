// How marks are protected, and what's left when they go.
part of state

fn Change.check_protected_marks(self, edit tx: Tx) {
  kept = tx.keeps_rule(
    "protected marks aren't lent to another orchestra",
    @every_diary((_, was, now) => diary.spares_protected_marks(was, now, @today)),
  )
  proved require kept
}

fn Change.check_who_shortens(self, edit tx: Tx) {
  kept = tx.keeps_rule(
    "only an orchestra shortens its own protection",
    @every_diary((_, was, now) => {
      diary.keeps_protection(was, now, @today)
        or (was.marks?.orchestra == @own_orchestra and not @is_librarian)
    }),
  )
  proved require kept
}

fn Change.check_no_backdating(self, edit tx: Tx) {
  kept = tx.keeps_rule(
    "the end of a protection is never backdated",
    @every_diary((_, was, now) => diary.keeps_past_protection(was, now, @today)),
  )
  proved require kept
}

fn Change.check_erasures_recorded(self, edit tx: Tx) {
  has_new_record = @every_diary((_, was, now) => {
    owner = was.marks?.orchestra else return true
    now.marks?.orchestra == owner
      or @after.erasures.count_under(owner) > @before.erasures.count_under(owner)
  })

  kept = tx.keeps_rule(
    "marks never vanish without a record",
    has_new_record and @after.erasures.all_old_rows(@before.erasures, _ => false),
  )
  proved require kept
}
