import ./testing/days { on, terms }
import ./testing/diaries { booked, let_go_for_june, marked }

fn moved(diary: Diary, id: Str, from: Str, until: Str) -> Diary {
  loan = diary.bookings.get(id) else panic("no such booking")
  diary.book(id, Booking { ..loan, terms: terms(from, until) }, on("03-01"))
}

test "a set is booked for one loan at a time, counting the first and last days" {
  diary = booked(Diary {}, "brno", "04-10", "04-20")
  who = each("brno", "zlin")
  expect booked(diary, who, "04-20", "04-25") fails e and e == :booked(on("04-20"))
  expect booked(diary, who, "04-01", "04-10") fails e and e == :booked(on("04-20"))
  expect booked(diary, who, "04-01", "04-30") fails e and e == :booked(on("04-20"))
  expect booked(booked(diary, who, "04-21", "04-25"), who, "04-01", "04-09").bookings.size == 3
}

test "marks are protected through their last day, but not from their own orchestra" {
  diary = marked("brno", keep: "06-30")
  expect booked(diary, "zlin", "06-30", "07-10") fails e and e == :protected(on("06-30"))
  expect booked(diary, "zlin", "07-01", "07-10").bookings.size == 1
  expect booked(diary, "brno", "04-01", "04-10").bookings.size == 1
}

test "marks that haven't been made yet are protected too, whichever loan is booked first" {
  brno_first = booked(Diary {}, "brno", "04-01", "04-10", keep: "06-30")
  expect booked(brno_first, "zlin", "06-30", "07-10") fails e and e == :protected(on("06-30"))

  zlin_first = booked(Diary {}, "zlin", "06-30", "07-10")
  expect booked(zlin_first, "brno", "04-01", "04-10", keep: "06-30") fails e
    and e == :keep_date_too_late(on("06-30"))
  expect booked(zlin_first, "brno", "04-01", "04-10", keep: "06-29").bookings.size == 2
}

test "nobody is booked in between an orchestra's marks and its next loan" {
  diary = booked(
    each(marked("brno"), booked(Diary {}, "brno", "03-05", "03-10")),
    "brno",
    "06-01",
    "06-10",
  )
  expect booked(diary, "zlin", "04-01", "04-10") fails e and e == :awaited(on("06-01"))
  expect booked(diary.cancel("06-01"), "zlin", "04-01", "04-10").bookings.has("04-01")
  expect booked(diary, "zlin", "06-11", "06-20").bookings.has("06-11")
}

test "a loan isn't moved so that another orchestra comes between it and its own marks" {
  start = each(marked("brno"), booked(Diary {}, "brno", "03-05", "03-10"))
  diary = booked(booked(start, "brno", "04-01", "04-10"), "zlin", "05-01", "05-10")
  expect moved(diary, "04-01", "06-01", "06-10") fails e and e == :passed(on("05-01"))
  expect moved(diary, "04-01", "04-21", "04-30").bookings.size == diary.bookings.size
}

test "nor is a loan moved away from the one that's to get its marks" {
  after_zlin = booked(booked(Diary {}, "zlin", "04-01", "04-10"), "brno", "05-01", "05-10")
  expect moved(after_zlin, "05-01", "03-05", "03-10").bookings.size == 2

  twice = booked(after_zlin, "brno", "06-01", "06-10")
  expect moved(twice, "05-01", "03-05", "03-10") fails e and e == :passed(on("04-01"))
  expect moved(twice, "06-01", "03-05", "03-10").bookings.size == 3
  expect moved(twice, "05-01", "07-01", "07-10").bookings.size == 3
}

test "new dates that part a loan from its marks aren't blamed on its keep date" {
  diary = booked(booked(marked("brno"), "brno", "04-01", "04-10"), "zlin", "05-01", "05-10")
  crowded = booked(diary, "linz", "09-01", "09-10")
  in_june = Booking { orchestra: "brno", terms: terms("06-01", "06-10", keep: each(none, "12-31")) }
  expect crowded.book("04-01", in_june, on("03-01")) fails e and e == :passed(on("05-01"))
}

test "a booking that was there first can still be moved" {
  diary = booked(booked(marked("brno"), "zlin", "04-01", "04-10"), "brno", "06-01", "06-10")
  expect moved(diary, "04-01", "04-05", "04-15").bookings.get("04-01")
    == Booking { orchestra: "zlin", terms: terms("04-05", "04-15") }
}

test "a loan finds the marks of the one before it, whatever order they were booked in" {
  diary = booked(
    booked(marked("brno"), "plzen", "06-01", "06-10", keep: "06-20"),
    "zlin",
    "04-01",
    "04-10",
  )
  expect diary.marks_on(on("04-01"))?.orchestra == "brno"
  expect diary.marks_on(on("05-01")) == Marks { orchestra: "zlin", made_on: on("04-10") }
  expect diary.marks_on(on("07-01"))?.kept_until == on("06-20")
  expect diary.marks_on(on("07-01"))?.orchestra == "plzen"
}

// ## Sending and taking back

test "sending a set erases another orchestra's marks, and protects the new ones" {
  diary = booked(marked("brno", keep: "03-31"), "zlin", "04-01", "04-10", keep: "09-30")
  sent = diary.send("04-01", on("04-01"))
  expect sent.marks == Marks { orchestra: "zlin", made_on: on("04-10"), kept_until: on("09-30") }
  expect sent.take_back(is_marked: true, on("04-08"))
    == marked("zlin", keep: "09-30", made: "04-08")
  expect sent.take_back(is_marked: false, on("04-08")) == Diary {}
}

test "a set is only sent early if its marks are no longer protected" {
  diary = booked(marked("brno", keep: "03-20"), "zlin", "04-01", "04-10")
  expect diary.send("04-01", on("03-20")) fails e and e == :protected(on("03-20"))
  expect diary.send("04-01", on("03-21")).holder()?.terms == terms("03-21", "04-10")
}

test "borrowing a set again never shortens its protection" {
  diary = booked(marked("brno", keep: "09-30"), "brno", "04-01", "04-10", keep: each(none, "05-01"))
  expect diary.send("04-01", on("04-01")).marks?.kept_until == on("09-30")
}

test "bookings are sent in order, once the set is back, and not after their last day" {
  diary = booked(booked(Diary {}, "brno", "04-01", "04-10"), "zlin", "04-11", "04-20")
  expect diary.send("04-11", on("04-11")) fails e and e == :not_next
  expect diary.send("04-01", on("04-11")) fails e and e == :lapsed
  expect diary.send("04-01", on("04-10")).send("04-11", on("04-11")) fails e and e == :not_back
}

test "only a booking whose last day has passed counts as lapsed" {
  diary = booked(booked(Diary {}, "brno", "04-01", "04-10"), "zlin", "04-11", "04-20")
  expect only_drops_lapsed(diary, diary.cancel("04-01"), on("04-11"))
  expect not only_drops_lapsed(diary, diary.cancel("04-01"), on("04-10"))
  expect not only_drops_lapsed(diary, diary.cancel("04-11"), on("04-11"))
  expect not only_drops_lapsed(diary, moved(diary, "04-01", "04-02", "04-10"), on("04-11"))
}

test "an overdue set can't be booked until its loan is extended" {
  sent = booked(Diary {}, "brno", "04-01", "04-10").send("04-01", on("04-01"))
  in_june = Booking { orchestra: "zlin", terms: terms("06-01", "06-10") }
  expect sent.book("june", in_june, on("04-10")).bookings.size == 2
  expect sent.book("june", in_june, on("04-11")) fails e and e == :overdue

  longer = Booking { orchestra: "brno", terms: terms("04-01", "04-20") }
  expect sent.book("04-01", longer, on("04-11")).book("june", in_june, on("04-11")).bookings.size
    == 2
}

test "marks can be kept up to the day before another orchestra's booking" {
  diary = booked(marked("brno"), "zlin", "06-01", "06-10")
  kept = Marks { orchestra: "brno", made_on: on("01-10"), kept_until: on("05-31") }
  expect diary.with_marks(kept).marks == kept
  expect diary.with_marks(Marks { ..kept, kept_until: on("06-01") }) fails e
    and e == :keep_date_too_late(on("06-01"))
}

test "the library can't rub out marks that are protected, or that an orchestra is coming back for" {
  diary = marked("brno", keep: "03-20")
  expect diary.cleaned(on("03-20")) fails e and e == :protected(on("03-20"))
  expect diary.cleaned(on("03-21")) == Diary {}
  expect booked(diary, "brno", "06-01", "06-10").cleaned(on("03-21")) fails e
    and e == :awaited(on("06-01"))
}

// ## Marks that are let go

test "marks that are let go are kept until the eve of their loan, or any earlier day" {
  (old_day, new_day) = each(("11-30", "05-31"), ("06-01", "05-31"), ("04-15", "04-15"))
  diary = let_go_for_june(marked("brno", keep: old_day))
  expect diary.marks?.kept_until == on(new_day) and diary.bookings.has("06-01")
  expect diary.cancel("06-01") == marked("brno", keep: old_day)
}

test "no other loan gets the benefit, even the same borrower's" {
  (diary, who) = (let_go_for_june(), each("zlin", "linz"))
  expect booked(diary, who, "11-30", "12-10") fails e and e == :protected(on("11-30"))
  expect moved(booked(diary, who, "12-01", "12-10"), "12-01", "11-30", "12-10") fails e
    and e == :protected(on("11-30"))
  expect booked(diary, "brno", "04-01", "04-10").waiver == diary.waiver
}

test "nor is another loan sent early, if the one that was asked about is put off past it" {
  diary = moved(booked(let_go_for_june(), "linz", "12-05", "12-10"), "06-01", "12-20", "12-30")
  expect diary.send("12-05", on("11-30")) fails e and e == :protected(on("11-30"))
  expect diary.send("12-05", on("12-01")).cancel("06-01").marks?.orchestra == "linz"
}

test "marks that are let go can't be cleaned, kept longer or let go again" {
  diary = let_go_for_june()
  in_july = Booking { orchestra: "linz", terms: terms("07-01", "07-10") }
  expect diary.cleaned(on(each("06-02", "12-01"))) fails e and e == :let_go
  expect diary.with_marks(diary.marks else never) fails e and e == :let_go
  expect diary.let_go("07-01", in_july, on("03-01")) fails e and e == :let_go
}

test "the old keep date outlasts a loan of the keeper's own, but not the marks" {
  lent = booked(let_go_for_june(), "brno", "04-01", "04-10").send("04-01", on("04-01"))
  expect lent.take_back(is_marked: true, on("04-10")).cancel("06-01")
    == marked("brno", keep: "11-30", made: "04-10")
  expect lent.take_back(is_marked: false, on("04-10")).cancel("06-01") == Diary {}
  expect let_go_for_june().without_marks().cancel("06-01") == Diary {}
}

test "the old keep date doesn't cut short a later one that the keeper's own loan has brought" {
  diary = booked(let_go_for_june(marked("brno", keep: "04-15")), "brno", "04-01", "04-10", "05-20")
  expect diary.send("04-01", on("04-01")).cancel("06-01").marks?.kept_until == on("05-20")
}
