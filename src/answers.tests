import calls { Edit, Seen }
import tasks
import test_tabs { css }
import time { Date }
import server/scenarios { becomes_true, kill, start, wait }
import ./dispatch
import ./loans { Dates }
import ./main { play }
import ./marks { Keep }
import ./people { invited }
import ./requests { Request }
import ./testing/days { on }
import ./testing/fixture { Impasse, Library, agreed, impasse, open_library }
import ./testing/inbox { brno_mail, date_returned, from_now, has_ended, mail_to, warning }
import ./testing/steps {
  add_orchestra, answer_call, ask_about, askable_labels, book_set, cancel_loan, cannot_ask,
  change_keep, erase, inquiry, known_by, redate, request, return_loan, send_loan, status,
  wait_until, withdrawal_call,
}

with scenarios

fn keep_date(library: Library, set: Str) -> Date? { library.set(set).marks?.marks.kept_until }

const not_open = "That question is no longer open."

test "a yes shortens the keep date and books the set, and both orchestras get the usual mail" {
  play(() => {
    Impasse { library, a, june, bara, .. } = impasse()
    ask_about(library, june, a)
    [shown] = bara.send(Server.answers.waiting()) else panic("not one question")
    expect (shown.name.title, shown.name.label, shown.question.first_day, shown.question.answer_by)
      == ("Asrael", "A", on("06-01"), on("03-15"))

    (no, since) = (answer_call(library, false), from_now())
    kill()
    start([])
    library.ann.send(answer_call(library, true))
    expect keep_date(library, a) == on("05-31") and status(library.bo, june).set == a
    expect mail_to("bo", since)
      == ["We've booked set A of Asrael (Suk) for you, for 1–10 Jun 2027."]
    expect brno_mail(since) == [
      warning("A", on("06-01")),
      "ann@example.com has shortened the keep date of your marks in set A of Asrael (Suk). It was 1 Mar 2028, and is now 31 May 2027. Any other keep date of yours still stands.",
    ]
    expect bara.send(no) fails e and e.message == not_open

    expect send_loan(wait_until(library, "05-31"), june) fails e
      and e.message == "The marks in the set are protected until 31 May 2027."
    in_june = wait_until(library, "06-01")
    send_loan(in_june, june)
    report = in_june.ann.send(Server.marks.report())
    expect report.surviving.is_empty()
    expect report.erased.map(it => (it.erased_on, it.cause)) == [(on("06-01"), :lent_on)]
  })
}

test "only the keeper can answer, and its no is final for that request alone" {
  play(() => {
    Impasse { library, a, june, bara, cy, .. } = impasse()
    ask_about(library, june, a)
    answer = answer_call(library, each(true, false))
    expect library.librarian.send(answer) fails e and e.kind is :forbidden
    for stranger in [library.bo, cy] {
      expect stranger.send(Server.answers.waiting()).is_empty()
      expect stranger.send(answer) fails e and e.message == not_open
    }

    july = request(library, cy, "07-01", "07-10")
    expect askable_labels(library, july).is_empty()

    bara.send(answer_call(library, false))
    expect library.ann.send(answer) fails e and e.message == not_open
    expect keep_date(library, a) == on("2028-03-01")
      and status(library.bo, june).stage is :requested
    expect inquiry(library, june).asked.map(it => (it.orchestra_name, it.standing))
      == [("Brno Philharmonic", :refused)]
    expect askable_labels(library, july) == ["A"] and known_by(library.bo, june) is none
    expect ask_about(library, june, a) fails e and e.message == cannot_ask
    redate(library.bo, june, "08-01", "08-10")
    expect ask_about(library, june, a) fails e and e.message == cannot_ask
  })
}

test "a question can be answered through its last day, and can then be asked again" {
  play(() => {
    Impasse { library: in_march, a, june, .. } = impasse()
    ask_about(in_march, june, a)
    (yes, day) = (answer_call(in_march, true), each("03-15", "03-16"))
    library = wait_until(in_march, day)
    if day == "03-15" { return library.ann.send(yes) }

    expect library.ann.send(yes) fails e and e.message == not_open
    expect library.ann.send(Server.answers.waiting()).is_empty()
    expect inquiry(library, june).asked.map(it => it.standing) == [:unanswered]
    ask_about(library, june, a)
    expect inquiry(library, june).asked.map(it => (it.standing, it.answer_by))
      == [(:open, on("03-30"))]
    expect library.ann.send(yes) fails e and e.message == not_open
  })
}

test "an orchestra's questions are in order of their last day to answer" {
  play(() => {
    Impasse { library, a, june, cy, .. } = impasse()
    b = library.marked_set("B", library.brno, keep: "2028-03-01")
    ask_about(library, june, a)
    ask_about(library, request(library, cy, "03-05", "03-10"), b)
    expect library.ann.send(Server.answers.waiting())
        .map(it => (it.name.label, it.question.answer_by))
      == [("B", on("03-05")), ("A", on("03-15"))]
  })
}

test "a yes on the loan's first day ends the protection the day before, and the mail says so" {
  play(() => {
    Impasse { library: at_first, a, june, .. } = impasse()
    redate(at_first.bo, june, "03-05", "03-10")
    ask_about(at_first, june, a)
    expect known_by(at_first.bo, june) == on("03-05")

    (library, since) = (wait_until(at_first, "03-05"), from_now())
    library.ann.send(answer_call(library, true))
    expect keep_date(library, a) == on("03-04")
    expect brno_mail(since).any(line => line.contains("It was 1 Mar 2028, and is now 4 Mar 2027."))
    send_loan(library, june)
  })
}

test "a yes is refused from a stale screen, or if the set wouldn't be free even so" {
  play(() => {
    Impasse { library, a, june, .. } = impasse()
    ask_about(library, june, a)
    (stale, since) = (answer_call(library, true), from_now())
    redate(library.bo, june, "06-02", "06-10")
    expect brno_mail(since) == [has_ended]
    expect library.ann.send(stale) fails e and e.message == not_open

    ask_about(library, june, a)
    expect library.ann.send(stale) fails e and e.message == not_open
    book_set(library, request(library, library.ann, "08-01", "08-10"), a)
    expect library.ann.send(answer_call(library, true)) fails e
      and e.message
        == "The set wouldn't be free even so. The marks in the set are being kept for a loan on 1 Aug 2027."
    expect keep_date(library, a) == on("2028-03-01") and known_by(library.bo, june) == on("03-15")
  })
}

test "the reason for refusing a yes doesn't give away the request's last day or its keep date" {
  play(() => {
    Impasse { library, a, june, cy, .. } = impasse()
    (keep, is_own) = ("2028-06-30", each(true, false))
    redate(library.bo, june, "06-01", each("06-10", keep), keep)
    ask_about(library, june, a)

    in_the_way = if is_own { library.ann } else { cy }
    book_set(library, request(library, in_the_way, "2028-04-01", "2028-04-10"), a)
    reason = if is_own {
      "The marks in the set are being kept for a loan on 1 Apr 2028."
    } else {
      "It has since been booked for another loan."
    }

    expect library.ann.send(answer_call(library, true)) fails e
      and e.message == "The set wouldn't be free even so. {reason}"
  })
}

test "a yes leaves a keep date that's earlier already" {
  play(() => {
    Impasse { library, a, june, .. } = impasse()
    ask_about(library, june, a)
    change_keep(library.ann, a, "2028-03-01", "04-15")

    since = from_now()
    library.ann.send(answer_call(library, true))
    expect keep_date(library, a) == on("04-15") and status(library.bo, june).set == a
    expect brno_mail(since) == [warning("A", on("06-01"))]
  })
}

// ## Until the set is sent

const date_is_back = date_returned("A", on("2028-03-01"))

const stays_as_it_is =
  "The marks have been let go for one loan, so they stay as they are until the set is sent."

test "other loans have to wait for the old keep date, which is back once the borrower cancels" {
  play(() => {
    Impasse { library, a, june, cy, .. } = agreed()
    (september, refusal) = (
      request(library, cy, "09-01", "09-10"),
      "The marks in the set are protected until 1 Mar 2028.",
    )
    expect book_set(library, september, a) fails e and e.message == refusal
    expect askable_labels(library, september).is_empty()

    in_march = request(library, cy, "2028-03-02", "2028-03-10")
    book_set(library, in_march, a)
    expect redate(library.librarian, in_march, "2028-03-01", "2028-03-10") fails e
      and e.message == refusal

    since = from_now()
    cancel_loan(library.bo, june)
    expect keep_date(library, a) == on("2028-03-01") and status(cy, in_march).set == a
    expect brno_mail(since) == [date_is_back, warning("A", on("2028-03-02"))]
  })
}

test "once the set is sent, the old keep date holds nobody back" {
  play(() => {
    Impasse { library: in_march, a, june, cy, .. } = agreed()
    september = request(in_march, cy, "09-01", "09-10")
    library = wait_until(in_march, "06-01")
    send_loan(library, june)
    book_set(library, september, a)
  })
}

test "the old keep date is back if the library cancels the booking, or moves it to another set" {
  play(() => {
    Impasse { library, a, june, .. } = agreed()
    since = from_now()
    if each(true, false) {
      cancel_loan(library.librarian, june)
    } else {
      book_set(library, june, library.clean_set("B"))
    }

    expect keep_date(library, a) == on("2028-03-01") and brno_mail(since) == [date_is_back]
    expect library.ann.send(Server.marks.report()).surviving[0].survival.returns_to is none
  })
}

test "marks that are let go stay as they are, with no reminder, until their booking lapses" {
  play(() => {
    Impasse { library: in_march, a, june, .. } = agreed()
    for until in [none, some("05-30"), some("06-01")] {
      expect change_keep(in_march.ann, a, "05-31", until) fails e and e.message == stays_as_it_is
    }

    expect redate(in_march.librarian, june, "05-25", "06-10") fails e
      and e.message == "The marks in the set are protected until 31 May 2027."
    redate(in_march.librarian, june, "06-05", "06-14")
    survival = copy in_march.ann.send(Server.marks.report()).surviving[0].survival
    expect survival.kept_until == on("05-31") and survival.returns_to == on("2028-03-01")

    since = from_now()
    library = wait_until(in_march, "06-02")
    expect erase(library, a, :cleaned) fails e and e.message == stays_as_it_is

    expect status(wait_until(library, "06-14").bo, june).stage is :booked
    expect brno_mail(since).is_empty()
    lapsed = wait_until(library, "06-15")
    expect status(lapsed.bo, june).stage is :requested and keep_date(lapsed, a) == on("2028-03-01")
    expect brno_mail(since) == [date_is_back]
  })
}

test "marks that have gone never come back, and hold nobody back" {
  play(() => {
    Impasse { library: at_first, a, june, cy, .. } = impasse()
    (own, september) =
      (request(at_first, at_first.ann, "03-01", "03-20"), request(at_first, cy, "09-01", "09-10"))
    book_set(at_first, own, a)
    send_loan(at_first, own)
    ask_about(at_first, june, a)
    at_first.ann.send(answer_call(at_first, true))
    expect status(at_first.bo, june).set == a

    library = wait_until(at_first, "03-20")
    return_loan(library, own, is_marked: false)
    book_set(library, september, a)
    since = from_now()
    cancel_loan(library.bo, june)
    expect library.set(a).marks is none and brno_mail(since).is_empty()
  })
}

test "for any other loan, marks that are let go are ranked and shown by their old date"
    with test_tabs {
  play(() => {
    library = open_library()
    [linz, graz] =
      ["Linz Opera", "Graz Opera"].map(name => add_orchestra(library.librarian, name)) else never

    (linz_day, proposed, days) =
      each(("06-15", "B", ["15 Jun", "31 Jul"]), ("08-15", "A", ["31 Jul", "15 Aug"]))
    a = library.marked_set("A", library.brno, keep: "07-31")
    _ = library.marked_set("B", linz, keep: linz_day)
    june = request(library, library.bo, "06-01", "06-10")
    ask_about(library, june, a)
    library.ann.send(answer_call(library, true))
    redate(library.librarian, june, "12-01", "12-10")
    september = request(library, invited("cy", orchestra: graz).0, "09-01", "09-10")

    tab = library.librarian.open_tab("/")
    expect tab.is_visible("Book set {proposed}")
      and tab.texts(css(".effect small")) == ["Unprotected after {days[0]} 2027"]
    tab.visit("/loans/{september}")
    expect tab.texts(css(".choices h3"))[0] == "Set {proposed}"
    expect tab.texts(css(".choices small")) == days.map(day => "Unprotected after {day} 2027")
    tab.visit("/loans/{june}")
    expect tab.texts(css(".choices .chosen small")) == ["Unprotected after 31 May 2027"]

    book_set(library, september, a)
    expect library.librarian.send(Server.dispatch.parcel(september))?.erases?.unprotected_after
      == on("07-31")
  })
}

// ## Races and crashes

test "of a yes, a no, a withdrawal and new dates at once, just the first counts" {
  set_time_limit(3m)
  play(() => {
    Impasse { library, a, june, bara, .. } = impasse()
    ask_about(library, june, a)
    (yes, no) = (answer_call(library, true), answer_call(library, false))
    withdrawal = withdrawal_call(library, june, a)
    days = status(library.bo, june).dates
    longer = Server.requests.change_dates(june, Edit.of(days, Dates { ..days, until: on("06-30") }))
    accepted = simulate(only: [], () => tasks.map_index(4, i => {
      reply = match i {
        0 => library.ann.post_call(yes)
        1 => bara.post_call(no)
        2 => library.librarian.post_call(withdrawal)
        else => library.bo.post_call(longer)
      }

      reply.status() == 200
    }))

    // A request that's still waiting can always be given other dates.
    (is_yes, is_no) = (accepted[0], accepted[1])
    expect accepted[..3].count(it => it) <= 1 and accepted[3] != is_yes
    expect keep_date(library, a) == if is_yes { on("05-31") } else { on("2028-03-01") }
    expect (status(library.bo, june).set == a) == is_yes
    expect inquiry(library, june).asked.any(it => it.standing is :refused) == is_no
  })
}

test "a yes shortens, books and mails, or does none of that, even if the server crashes" {
  set_time_limit(3m)
  play(() => {
    Impasse { library, a, june, .. } = impasse()
    ask_about(library, june, a)
    (yes, since) = (answer_call(library, true), from_now())
    _ = simulate(() => library.ann.post_call(yes))

    wait(15m)
    is_booked = status(library.bo, june).set == a
    expect keep_date(library, a) == if is_booked { on("05-31") } else { on("2028-03-01") }
    expect library.ann.send(Server.answers.waiting()).is_empty() == is_booked
    for name in ["ann", "bara", "bo"] { expect mail_to(name, since).is_empty() != is_booked }
  })
}

// ## Through the page

test "the keeper answers on its overview, and neither orchestra is sent the other's name"
    with test_tabs {
  play(() => {
    Impasse { library, a, june, .. } = impasse()
    ask_about(library, june, a)
    (keeper, borrower) =
      (library.ann.open_tab("/"), library.bo.open_tab(each("/", "/loans/{june}")))
    trying = "We're trying to free a set for you, and will know by 15 Mar 2027."
    expect borrower.is_visible(trying)
    expect keeper.texts(css(".question h3, .question p")) == [
      "Asrael",
      "Suk · Set A",
      "Another orchestra needs this set from 1 Jun 2027. Please answer by 15 Mar 2027. If you don't, nothing changes.",
    ]

    keeper.click("Yes, let them go")
    keeper.click("Let them go")
    expect keeper.count(css(".question")) == 0
      and keeper.texts(css(".own-marks .badge")) == ["Let go"]
    expect keeper.texts(css(".forecast")) == [
      "Kept until 31 May 2027. Let go for one loan, so the keep date can't be changed. If that loan falls through, it goes back to 1 Mar 2028. The set is booked for another orchestra from 1 Jun 2027, and the marks will be erased when it's sent. The set may be sent sooner, unless the marks are protected.",
    ]
    expect not keeper.is_visible("Keep date for Asrael (Suk), set A")
    expect becomes_true(
      15s,
      () => borrower.is_visible("Booked") and not borrower.is_visible(trying),
    )

    for secret in ["Zlín", library.zlin, june, "2027-06-10"] {
      expect not keeper.received_text().contains(secret)
    }

    for secret in ["Brno", library.brno, "2028-03-01"] {
      expect not borrower.received_text().contains(secret)
    }
  })
}

test "the keeper says no on its overview" with test_tabs {
  play(() => {
    Impasse { library, a, june, .. } = impasse()
    ask_about(library, june, a)
    tab = library.ann.open_tab("/")
    tab.click("No, keep them")
    expect not tab.is_visible("Would you let these marks go?")
    expect inquiry(library, june).asked.map(it => it.standing) == [:refused]
  })
}

test "a yes that's being confirmed goes with its question, and isn't put to the next one"
    with test_tabs {
  play(() => {
    Impasse { library, a, june, .. } = impasse()
    ask_about(library, june, a)
    tab = library.ann.open_tab("/")
    tab.click("Yes, let them go")
    redate(library.bo, june, "04-01", "06-10")
    ask_about(library, june, a)
    expect becomes_true(15s, () => tab.screen().contains("from 1 Apr 2027"))
    expect not tab.is_visible("Let them go") and keep_date(library, a) == on("2028-03-01")
  })
}
