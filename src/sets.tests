import test_tabs { BrowserTab, css }
import server/scenarios
import ./desk
import ./lending
import ./main { play }
import ./testing/fixture { Impasse, agreed, open_library }
import ./testing/steps {
  book_set, cancel_loan, erase, record_marks, redate, request, send_loan, wait_until,
}

with scenarios

test "protected marks can't be rubbed out or written over, but an accident can be recorded" {
  play(() => {
    library = open_library()
    id = library.marked_set("A", library.brno, keep: "03-01")
    expect erase(library, id, :cleaned) fails e
      and e.message == "The marks in the set are protected until 1 Mar 2027."

    expect record_marks(library, id, library.zlin, made: "02-01") fails e
      and e.message == "The set already carries marks."
    erase(library, id, :accident)
    expect library.set(id).marks is none
  })
}

test "a work's sets have different labels" {
  play(() => {
    library = open_library()
    _ = library.clean_set("A")
    expect library.clean_set(" a") fails e and e.message.contains("already has a set")
  })
}

test "a set can't be given another's label, but can keep its own" {
  play(() => {
    library = open_library()
    (_, b) = (library.clean_set("A"), library.clean_set("B"))
    saved = SetDetails { label: "B" }
    relabeling = Server.sets.update(b, Edit.of(saved, SetDetails { label: "a" }))
    expect library.librarian.send(relabeling) fails e
      and e.message == "This work already has a set with that label."

    filled_in = SetDetails { ..saved, contents: "Score, winds" }
    _ = library.librarian.send(Server.sets.update(b, Edit.of(saved, filled_in)))
    expect library.set(b).details == filled_in
  })
}

test "a booked set isn't withdrawn, and a withdrawn one is proposed again once it's back in stock" {
  play(() => {
    library = open_library()
    (librarian, a, b) = (library.librarian, library.clean_set("A"), library.clean_set("B"))
    book_set(library, request(library, library.bo, "06-01", "06-10"), a)
    expect librarian.send(Server.sets.set_withdrawn(a, true)) fails e
      and e.message == "The set is booked, so it can't be withdrawn."

    librarian.send(Server.sets.set_withdrawn(b, true))
    id = request(library, library.ann, "06-01", "06-10")
    expect librarian.send(Server.lending.choices(id)).map(it => it.label) == ["A"]

    librarian.send(Server.sets.set_withdrawn(b, false))
    proposal = librarian.send(Server.desk.overview()).requests[0].proposal
    expect proposal?.set == b and proposal?.effect == :clean
  })
}

test "a set is only withdrawn without marks, and then takes none" {
  play(() => {
    library = open_library()
    id = library.marked_set("A", library.brno)
    withdrawing = Server.sets.set_withdrawn(id, true)
    expect library.librarian.send(withdrawing) fails e
      and e.message.contains("marks are gone first")
    erase(library, id, :cleaned)
    library.librarian.send(withdrawing)
    expect record_marks(library, id, library.zlin, made: "02-01") fails e
      and e.message == "The set has been withdrawn."
  })
}

test "marks can't be recorded for a day to come, or for an orchestra that doesn't exist" {
  play(() => {
    library = open_library()
    id = library.clean_set("A")
    expect record_marks(library, id, library.brno, made: "03-02") fails e
      and e.message == "That day hasn't come yet."
    expect library.marked_set("B", "nobody") fails e and e.kind is :not_found
  })
}

// ## Through the page

test "a librarian adds a set, records its marks, and later that they're gone" with test_tabs {
  play(() => {
    library = open_library()
    tab = library.librarian.open_tab("/works/{library.work}")
    expect tab.is_visible("No sets of this work have been recorded.")
    tab.click("Add a set")
    tab.type("Label", "A")
    tab.click("Save")
    expect tab.texts(css(".marks-line")) == ["Clean parts"]

    tab.click("Change set A")
    tab.click("Record marks")
    tab.type("Orchestra", "Zlín Sinfonia")
    tab.type("Came back on", "2026-11-20")
    tab.type("Protected until", "2027-06-30")
    tab.click("Save")
    expect tab.texts(css(".marks-line strong, .marks-line small"))
      == ["Zlín Sinfonia", "Protected until 30 Jun 2027"]

    tab.click("Change set A")
    tab.click("The marks are gone")
    expect tab.is_disabled("We rubbed them out, as they weren't protected")
    tab.click("They were lost by accident")
    tab.click("Record as erased")
    expect tab.texts(css(".marks-line")) == ["Clean parts"]

    tab.click("Change set A")
    tab.click("Withdraw")
    expect tab.texts(css(".set .badge")) == ["Withdrawn"]
  })
}

test "each set says whether its marks are still protected" with test_tabs {
  play(() => {
    library = open_library()
    _ = library.marked_set("A", library.brno, keep: "03-01")
    _ = library.marked_set("B", library.zlin, keep: "02-28")
    _ = library.marked_set("C", library.zlin)
    tab = library.librarian.open_tab("/works/{library.work}")
    expect tab.texts(css(".marks-line small"))
      == ["Protected until 1 Mar 2027", "Protection ended 28 Feb 2027", "Not protected"]
  })
}

test "the calendar draws each loan and protection over its own days" with test_tabs {
  play(() => {
    library = open_library()
    set = library.marked_set("A", library.brno, keep: "04-30")
    book_set(library, request(library, library.bo, "07-01", "08-30", keep: "10-29"), set)
    tab = library.librarian.open_tab("/works/{library.work}")

    // The year from 1 March 2027 has 366 days, and each of these is 61 days long.
    for (title, left) in [
      ("Marks protected: Brno Philharmonic, 1 Mar – 30 Apr 2027", "0"),
      ("Loan: Zlín Sinfonia, 1 Jul – 30 Aug 2027", "33.33"),
      ("Marks protected: Zlín Sinfonia, 30 Aug – 29 Oct 2027", "49.73"),
    ] {
      style = tab.attribute(css(`.bar[aria-label="` + title + `"]`), "style") else ""
      expect style.contains("left: {left}%") and style.contains("width: 16.67%")
    }

    tab.click("Later")
    expect tab.texts(css(".months small")).first() == "Sep 2027" and tab.count(css(".bar")) == 1
  })
}

fn bar_labels(tab: BrowserTab) -> List<Text> {
  List.filled_by(tab.count(css(".bar")), i => {
    tab.attribute(css(".bar:nth-child({i + 1})"), "aria-label") else ""
  })
}

test "the calendar shows a set as held through the old keep date of marks that are let go"
    with test_tabs {
  play(() => {
    Impasse { library, june, .. } = agreed()
    tab = library.librarian.open_tab("/works/{library.work}")
    expect bar_labels(tab) == [
      "Marks protected: Brno Philharmonic, 1 Mar – 31 May 2027",
      "Loan: Zlín Sinfonia, 1–10 Jun 2027",
      "Held by old keep date: Brno Philharmonic, 11 Jun 2027 – 1 Mar 2028",
    ]

    // The year from 1 September 2027 has 366 days, and 2 March 2028 begins its second half.
    tab.click("Later")
    style = tab.attribute(css(".bar"), "style") else ""
    expect style.contains("left: 0%") and style.contains("width: 50%")

    tab.visit("/loans/{june}")
    expect tab.is_visible("No keep date") and tab.count(css(".bar.held")) == 1
  })
}

test "days before a postponed loan are held too, and none are once it's sent or canceled"
    with test_tabs {
  play(() => {
    Impasse { library, june, .. } = agreed()
    redate(library.librarian, june, "07-01", "07-10", keep: "09-30")
    in_march = library.librarian.open_tab("/works/{library.work}")
    expect bar_labels(in_march)[3..] == [
      "Held by old keep date: Brno Philharmonic, 1–30 Jun 2027",
      "Held by old keep date: Brno Philharmonic, 1 Oct 2027 – 1 Mar 2028",
    ]

    in_march.close()  // or it would follow changes for three months
    in_june = wait_until(library, "06-05")
    tab = in_june.librarian.open_tab("/works/{library.work}")
    expect bar_labels(tab)[2] == "Held by old keep date: Brno Philharmonic, 5–30 Jun 2027"
    if each(true, false) { send_loan(in_june, june) } else { cancel_loan(in_june.bo, june) }
    tab.reload()
    expect tab.count(css(".bar")) > 0 and tab.count(css(".bar.held")) == 0
  })
}

test "an overdue set is flagged, and drawn as away until today" with test_tabs {
  play(() => {
    library = open_library()
    id = request(library, library.ann, "03-01", "03-02")
    book_set(library, id, library.clean_set("A"))
    send_loan(library, id)
    scenarios.wait(72h)
    tab = library.librarian.open_tab("/works/{library.work}")
    expect tab.texts(css(".set .badge")) == ["Overdue"]
    expect tab.attribute(css(".bar"), "aria-label") == "Overdue: Brno Philharmonic, 1–4 Mar 2027"
  })
}
