import calls { Seen }
import server/scenarios { TestClient, kill, start, wait }
import ./account { signed_in }
import ./asking {
  Impasse, ask_about, askable_labels, brno_mail, cannot_ask, from_now, has_ended, impasse, inquiry,
  known_by, next_year,
}
import time { Date }
import ./diary { on }
import ./dispatch { send_loan }
import ./fixture { Library }
import ./lending { book_set }
import ./main { play }
import ./news { mail_to, warning }
import ./requests { redate, request, status }
import ./loans

with scenarios

// The call that Ann's screen would make now.
pub fn answer_call(library: Library, is_yes: Bool) -> calls.ExportCall<()> {
  shown = copy library.ann.send(Server.answers.waiting())[0]
  Server.answers.answer(shown.set, shown.question.id, is_yes)
}

pub fn keep_date(library: Library, set: Str) -> Date? { library.set(set).marks?.marks.kept_until }

// Everyone signs in again, since their sessions don't last so long.
pub fn wait_until(library: Library, day: Str) -> Library {
  wait(on(day).start_of_day() + 10h - Moment.from_ms(scenarios.checkpoint().at))
  Library { ..library, librarian: signed_in("admin"), ann: signed_in("ann"), bo: signed_in("bo") }
}

const not_open = "That question is no longer open."

test "a yes shortens the keep date and books the set, and both orchestras get the usual mail" {
  play(() => {
    Impasse { library, a, june, bara, .. } = impasse()
    ask_about(library, june, a)
    [shown] = bara.send(Server.answers.waiting()) else panic("not one question")
    expect (shown.name.title, shown.name.label, shown.question.first_day, shown.question.answer_by)
      == ("Asrael", "A", on("06-01"), on("03-15"))

    (no, since) = (answer_call(library, false), from_now())
    kill()
    start([])
    library.ann.send(answer_call(library, true))
    expect keep_date(library, a) == on("05-31") and status(library.bo, june).set == a
    expect mail_to("bo", since) == ["We've booked set A of Asrael for you, for 1–10 Jun 2027."]
    expect brno_mail(since) == [
      warning("A", on("06-01")),
      "ann@example.com has shortened the keep date of your marks in set A of Asrael. It was 1 Mar 2028, and is now 31 May 2027. Any other keep date of yours still stands.",
    ]
    expect bara.send(no) fails e and e.message == not_open

    expect send_loan(wait_until(library, "05-31"), june) fails e
      and e.message == "The marks in the set are protected until 31 May 2027."
    in_june = wait_until(library, "06-01")
    send_loan(in_june, june)
    report = in_june.ann.send(Server.marks.report())
    expect report.surviving.is_empty()
    expect report.erased.map(it => (it.erased_on, it.cause)) == [(on("06-01"), :lent_on)]
  })
}

test "only the keeper can answer, and its no is final for that request alone" {
  play(() => {
    Impasse { library, a, june, bara, cy, .. } = impasse()
    ask_about(library, june, a)
    answer = answer_call(library, each(true, false))
    expect library.librarian.send(answer) fails e and e.kind is :forbidden
    for stranger in [library.bo, cy] {
      expect stranger.send(Server.answers.waiting()).is_empty()
      expect stranger.send(answer) fails e and e.message == not_open
    }

    july = request(library, cy, "07-01", "07-10")
    expect askable_labels(library, july).is_empty()

    bara.send(answer_call(library, false))
    expect library.ann.send(answer) fails e and e.message == not_open
    expect keep_date(library, a) == next_year("03-01")
      and status(library.bo, june).stage is :requested
    expect inquiry(library, june).asked.map(it => (it.orchestra_name, it.standing))
      == [("Brno Philharmonic", :refused)]
    expect askable_labels(library, july) == ["A"] and known_by(library.bo, june) is none
    expect ask_about(library, june, a) fails e and e.message == cannot_ask
    redate(library.bo, june, "08-01", "08-10")
    expect ask_about(library, june, a) fails e and e.message == cannot_ask
  })
}

test "a question can be answered through its last day, and can then be asked again" {
  play(() => {
    Impasse { library: in_march, a, june, .. } = impasse()
    ask_about(in_march, june, a)
    (yes, day) = (answer_call(in_march, true), each("03-15", "03-16"))
    library = wait_until(in_march, day)
    if day == "03-15" { return library.ann.send(yes) }

    expect library.ann.send(yes) fails e and e.message == not_open
    expect library.ann.send(Server.answers.waiting()).is_empty()
    expect inquiry(library, june).asked.map(it => it.standing) == [:unanswered]
    ask_about(library, june, a)
    expect inquiry(library, june).asked.map(it => (it.standing, it.answer_by))
      == [(:open, on("03-30"))]
    expect library.ann.send(yes) fails e and e.message == not_open
  })
}

test "a yes on the loan's first day ends the protection the day before, and the mail says so" {
  play(() => {
    Impasse { library: at_first, a, june, .. } = impasse()
    redate(at_first.bo, june, "03-05", "03-10")
    ask_about(at_first, june, a)
    expect known_by(at_first.bo, june) == on("03-05")

    (library, since) = (wait_until(at_first, "03-05"), from_now())
    library.ann.send(answer_call(library, true))
    expect keep_date(library, a) == on("03-04")
    expect brno_mail(since).any(line => line.contains("It was 1 Mar 2028, and is now 4 Mar 2027."))
    send_loan(library, june)
  })
}

test "a yes is refused from a stale screen, or if the set wouldn't be free even so" {
  play(() => {
    Impasse { library, a, june, .. } = impasse()
    ask_about(library, june, a)
    (stale, since) = (answer_call(library, true), from_now())
    redate(library.bo, june, "06-02", "06-10")
    expect brno_mail(since) == [has_ended]
    expect library.ann.send(stale) fails e and e.message == not_open

    ask_about(library, june, a)
    expect library.ann.send(stale) fails e and e.message == not_open
    book_set(library, request(library, library.ann, "08-01", "08-10"), a)
    expect library.ann.send(answer_call(library, true)) fails e
      and e.message
        == "The set wouldn't be free even so. The marks in the set are being kept for a loan on 1 Aug 2027."
    expect keep_date(library, a) == next_year("03-01") and known_by(library.bo, june) == on("03-15")
  })
}

test "the reason for refusing a yes doesn't give away the request's last day or its keep date" {
  play(() => {
    Impasse { library, a, june, cy, .. } = impasse()
    (keep, is_own) = (next_year("06-30"), each(true, false))
    wanted = loans.Dates { from: on("06-01"), until: each(on("06-10"), keep), keep_until: keep }
    _ = library.bo.send(
      Server.requests.change_dates(june, calls.Edit.of(status(library.bo, june).dates, wanted))
    )
    ask_about(library, june, a)

    in_the_way = requests.Request {
      dates: loans.Dates { from: next_year("04-01"), until: next_year("04-10") },
    }

    book_set(
      library,
      (if is_own { library.ann } else { cy }).send(Server.requests.add(library.work, in_the_way)),
      a,
    )
    reason = if is_own {
      "The marks in the set are being kept for a loan on 1 Apr 2028."
    } else {
      "It has since been booked for another loan."
    }

    expect library.ann.send(answer_call(library, true)) fails e
      and e.message == "The set wouldn't be free even so. {reason}"
  })
}

test "a yes leaves a keep date that's earlier already" {
  play(() => {
    Impasse { library, a, june, .. } = impasse()
    ask_about(library, june, a)
    change =
      calls.Edit.of(marks.Keep { until: next_year("03-01") }, marks.Keep { until: on("04-15") })
    _ = library.ann.send(Server.marks.keep(a, none, change))

    since = from_now()
    library.ann.send(answer_call(library, true))
    expect keep_date(library, a) == on("04-15") and status(library.bo, june).set == a
    expect brno_mail(since) == [warning("A", on("06-01"))]
  })
}
