import test_tabs { css }
import server/scenarios { Checkpoint, TestClient, checkpoint, wait }
import ./account { signed_in }
import ./main { play }
import ./testing/days { on }
import ./testing/fixture { Impasse, Library, agreed, impasse }
import ./testing/inbox { brno_mail, from_now, has_ended, letters_to, mail_to }
import ./testing/steps {
  answer_call, ask_about, askable_labels, asking_call, book_set, cancel_loan, cannot_ask, decline,
  erase, inquiry, known_by, redate, request, return_loan, send_loan, wait_until, withdrawal_call,
}

with scenarios

test "the keeper's people are mailed the question, which holds no set and changes no protection" {
  play(() => {
    Impasse { library, a, june, .. } = impasse()
    (before, since) = (library.set(a), from_now())
    ask_about(library, june, a)
    expect brno_mail(since) == [
      "Another orchestra needs set A of Asrael (Suk) from 1 Jun 2027, when your marks in it are protected. Would you let them go for that one loan? Please answer by 15 Mar 2027. If you don't, nothing changes.",
    ]
    expect letters_to("ann", since)[0].link() == "https://app.example/"
    expect mail_to("bo", since).is_empty() and library.set(a) == before
    expect inquiry(library, june).asked.map(it => (it.orchestra_name, it.answer_by, it.standing))
      == [("Brno Philharmonic", on("03-15"), :open)]
    book_set(library, request(library, library.ann, "06-01", "06-10"), a)
  })
}

test "the soonest keep date is proposed, of the sets that only their marks' keep date holds" {
  play(() => {
    Impasse { library, a, june, cy, linz, .. } = impasse()
    _ = library.marked_set("B", linz, keep: "12-01")
    (c, d) = (library.marked_set("C", library.brno, keep: "09-01"), library.clean_set("D"))
    book_set(library, request(library, library.ann, "08-01", "08-10"), c)
    book_set(library, request(library, cy, "04-01", "04-10", keep: "07-01"), d)
    _ = request(library, cy, "10-01", "10-10")

    expect inquiry(library, june).candidates
        .map(it => (it.label, it.owner.value.orchestra_name, it.owner.value.is_asking_too))
      == [("B", "Linz Opera", true), ("A", "Brno Philharmonic", false)]
    for set in [c, d] {
      expect ask_about(library, june, set) fails e and e.message == cannot_ask
    }

    if each(false, true) { return ask_about(library, june, a) }
    as_seen = asking_call(library.librarian, june, a)
    _ = library.clean_set("E")
    expect askable_labels(library, june).is_empty()
    expect library.librarian.send(as_seen) fails e and e.message == cannot_ask
  })
}

test "of two sets with the same keep date, the one that was recorded first is proposed" {
  play(() => {
    Impasse { library, june, linz, .. } = impasse()
    for label in ["C", "B"] { _ = library.marked_set(label, linz, keep: "12-01") }
    expect askable_labels(library, june) == ["C", "B", "A"]
  })
}

test "a request has one open question at most, and so has a set" {
  play(() => {
    Impasse { library, a, june, cy, .. } = impasse()
    b = library.marked_set("B", library.brno, keep: "12-01")
    july = request(library, cy, "07-01", "07-10")
    ask_about(library, june, a)
    expect askable_labels(library, june).is_empty() and askable_labels(library, july) == ["B"]
    expect ask_about(library, june, b) fails e and e.message == cannot_ask
    expect ask_about(library, july, a) fails e and e.message == cannot_ask
  })
}

test "a request can be asked for through its first day, which is then the last day to answer" {
  play(() => {
    Impasse { library, a, .. } = impasse()
    id = request(library, library.bo, "03-01", "03-10")
    ask_about(library, id, a)
    expect inquiry(library, id).asked[0].answer_by == on("03-01")
    wait(24h)
    expect inquiry(library, id).asked[0].standing is :unanswered
    expect askable_labels(library, id).is_empty()
  })
}

// ## The end of a question

type Ending = withdrawn | lost | booked | declined | canceled | moved | kept

fn Impasse.end_question(self, how: Ending) {
  (library, librarian) = (@library, @library.librarian)
  match how {
    :withdrawn => librarian.send(withdrawal_call(library, @june, @a))
    :lost => erase(library, @a, :accident)
    :booked => book_set(library, @june, library.clean_set("B"))
    :declined => decline(library, @june)
    :canceled => cancel_loan(library.bo, @june)
    :moved => redate(library.bo, @june, "06-01", "06-11")
    :kept => redate(librarian, @june, "06-01", "06-10", keep: "12-31")
  }
}

test "however a question ends, its keeper gets the same mail" {
  play(() => {
    start = impasse()
    Impasse { library, a, june, .. } = start
    ask_about(library, june, a)
    expect known_by(library.bo, june) == on("03-15")

    since = from_now()
    start.end_question(each(Ending.all))
    expect brno_mail(since).filter(line => not line.contains("by accident")) == [has_ended]
    expect inquiry(library, june).asked.is_empty() and known_by(library.bo, june) is none
  })
}

test "a question that went unanswered isn't ended again" {
  play(() => {
    start = impasse()
    Impasse { library, a, june, .. } = start
    redate(library.bo, june, "03-01", "06-10")
    ask_about(library, june, a)
    wait(24h)

    since = from_now()
    expect known_by(library.bo, june) is none
    expect start.end_question(:withdrawn) fails e and e.kind is :not_found
    start.end_question(each(Ending.lost, :canceled))
    expect not brno_mail(since).has(has_ended)
  })
}

test "a question outlasts a loan of the keeper's own, unless the set comes back with no marks" {
  play(() => {
    Impasse { library, a, june, .. } = impasse()
    (own, is_marked) = (request(library, library.ann, "03-01", "03-05"), each(true, false))
    ask_about(library, june, a)
    since = from_now()
    book_set(library, own, a)
    send_loan(library, own)
    return_loan(library, own, is_marked)
    expect brno_mail(since).has(has_ended) != is_marked
    expect (known_by(library.bo, june) is not none) == is_marked
  })
}

test "withdrawing an old question doesn't end the one that took its place" {
  play(() => {
    Impasse { library, a, june, .. } = impasse()
    ask_about(library, june, a)
    withdrawal = withdrawal_call(library, june, a)
    library.librarian.send(withdrawal)
    ask_about(library, june, a)
    expect library.librarian.send(withdrawal) fails e
      and e.message == "That question is no longer open."
  })
}

// ## Through the page

test "the desk proposes whom to ask, and shows what came of each question" with test_tabs {
  play(() => {
    Impasse { library, june, cy, linz, .. } = impasse()
    _ = library.marked_set("B", linz, keep: "12-01")
    _ = request(library, cy, "10-01", "10-10")
    tab = library.librarian.open_tab("/")
    expect tab.texts(css(".keeper-note > *")) == [
      "Set B has the marks of Linz Opera",
      "Protected until 1 Dec 2027",
      "They have a request waiting for this work too",
    ]

    tab.click("Ask about set B")
    expect tab.texts(css(".asked-note span, .keeper-note"))
      == ["Asked Linz Opera about set B. Open until 15 Mar 2027."]
    tab.click("Withdraw the question")
    expect tab.count(css(".asked-note")) == 0
    tab.click("Ask about set B")
    tab.close()
    wait(360h)

    mid_march = Library { ..library, librarian: signed_in("admin"), ann: signed_in("ann") }
    later = mid_march.librarian.open_tab("/loans/{june}")
    expect later.texts(css(".choices .chosen button")) == ["Ask about set B"]
    later.click("Ask about set A")
    expect later.is_visible("No set is free. Change the dates, or decline the request.")
    mid_march.ann.send(answer_call(mid_march, false))
    later.visit("/")
    expect later.texts(css(".asked-note")) == [
      "Asked Brno Philharmonic about set A. They refused.",
      "Asked Linz Opera about set B. There was no answer by 15 Mar 2027.",
    ]
    expect later.is_visible("Ask about set B")
  })
}

test "a librarian sees that marks are let go, and isn't offered to clean them" with test_tabs {
  play(() => {
    library = wait_until(agreed().library, "06-02")
    tab = library.librarian.open_tab("/works/{library.work}")
    expect tab.is_visible("Let go for one loan, and kept from any other until 1 Mar 2028.")
    tab.click("Change set A")
    tab.click("The marks are gone")
    expect tab.is_disabled(css("input[value=cleaned]"))
  })
}
