import ./testing/days { on, terms }
import ./testing/diaries { booked, let_go_for_june, marked }

// Brno asks for 1 to 10 May.
fn offer_of(set: Diary) -> Offer {
  offer(set, "new", Booking { orchestra: "brno", terms: terms("05-01", "05-10") }, on("03-01"))
}

fn best_of(sets: [Diary]) -> Int? {
  offered = sets.map(set => offer_of(set))
  best_first(offered).first_where(i => offered[i] is not :unavailable(_))
}

test "own marks come first, then a clean set, then the one that has been unprotected longest" {
  (recent, oldest) = (marked("zlin", keep: "04-30"), marked("plzen", keep: "02-01"))
  protected = marked("olomouc", keep: "05-01")
  expect best_of([protected, recent, oldest, Diary {}, marked("brno")]) == 4
  expect best_of([protected, recent, oldest, Diary {}]) == 3
  expect best_of([protected, recent, oldest]) == 2
  expect best_of([protected, recent]) == 1
  expect best_of([protected]) is none and best_of([]) is none
}

test "marks count as unprotected from their keep date or their return, whichever is later" {
  kept_to_february = marked("zlin", keep: "02-10", made: "01-01")
  expect best_of([kept_to_february, marked("plzen", made: "02-09")]) == 1
  expect best_of([marked("plzen", made: "02-11"), kept_to_february]) == 1
  expect best_of([marked("plzen", keep: "01-05", made: "02-11"), kept_to_february]) == 1
}

test "the newest own marks win, and any other tie goes to the first set" {
  expect best_of([marked("brno", made: "01-01"), marked("brno", made: "02-01")]) == 1
  expect best_of([marked("zlin"), Diary {}, Diary {}]) == 1
}

test "marks that an earlier loan will erase aren't offered" {
  lent_in_april = booked(marked("brno"), "zlin", "04-01", "04-10")
  expect offer_of(lent_in_april) == :erases(Marks { orchestra: "zlin", made_on: on("04-10") })
  expect offer_of(booked(lent_in_april, "brno", "04-20", "04-25")) is :own_to_come(_)
  expect offer_of(booked(marked("brno"), "zlin", "06-01", "06-10")) is :own(_)
}

test "a set that's clean now isn't offered as clean after someone else's loan" {
  expect offer_of(booked(Diary {}, "zlin", "04-01", "04-10")) is :erases(_)
  expect offer_of(booked(Diary {}, "zlin", "06-01", "06-10")) is :clean
}

test "marks that are let go keep their old date through their own loans, but not another's" {
  december = Booking { orchestra: "zlin", terms: terms("12-01", "12-10") }
  put_off = let_go_for_june(marked("brno", keep: "07-31")).book("06-01", december, on("03-01"))
  (orchestra, keep, kept_until) = each<(Str, Str?, Date?)>(
    ("brno", none, some(on("07-31"))),
    ("brno", some("08-20"), some(on("08-20"))),
    ("linz", none, none),
  )
  (from, until) = if orchestra == "brno" { ("04-01", "04-10") } else { ("08-01", "08-10") }
  september = Booking { orchestra: "graz", terms: terms("09-01", "09-10") }
  expect offer(booked(put_off, orchestra, from, until, keep), "new", september, on("03-01"))
    == :erases(Marks { orchestra, made_on: on(until), kept_until })
}
