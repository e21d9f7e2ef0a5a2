import test_tabs { BrowserTab, css }
import server/scenarios { TestClient, becomes_true, checkpoint, wait }
import ./lending
import ./main { play }
import ./testing/days { on }
import ./testing/fixture { open_library }
import ./testing/inbox { mail_to }
import ./testing/steps {
  add_work, book_set, change_keep, choice_of, request, return_loan, send_loan,
}

with scenarios

test "a librarian can lengthen a protection, but only the orchestra can shorten it" {
  play(() => {
    library = open_library()
    set = library.marked_set("A", library.brno, keep: "06-01")
    change_keep(library.librarian, set, "06-01", "06-30", library.brno)
    shorter = each(none, some("06-29"))
    expect change_keep(library.librarian, set, "06-30", shorter, library.brno) fails e
      and e.message == "Only the orchestra itself can shorten the protection of its marks."
    expect change_keep(library.bo, set, "06-30", shorter, each(library.brno, library.zlin)) fails e
      and e.kind is :not_found
    change_keep(library.ann, set, "06-30", shorter, library.brno)
  })
}

test "a keep date can't have passed, or take away another orchestra's booking" {
  play(() => {
    library = open_library()
    set = library.marked_set("A", library.brno)
    book_set(library, request(library, library.bo, "06-01", "06-10"), set)
    expect change_keep(library.ann, set, none, "02-28", library.brno) fails e
      and e.message == "The keep date has already passed."
    expect change_keep(library.ann, set, none, "06-01", library.brno) fails e
      and e.message == "The set is booked from 1 Jun 2027, so marks can't be kept that long."
    change_keep(library.ann, set, none, "05-31", library.brno)
  })
}

test "a protection that's given up counts as ending then, and not when the marks were made" {
  play(() => {
    library = open_library()
    given_up = library.marked_set("A", library.brno, keep: "12-31")
    _ = library.marked_set("B", library.brno, keep: "02-01")
    change_keep(library.ann, given_up, "12-31", none, library.brno)

    id = request(library, library.bo, "03-01", "03-10")
    expect library.librarian.send(Server.lending.choices(id)).map(it => it.label) == ["B", "A"]
    expect choice_of(library, id, given_up).effect is :erases(theirs)
      and theirs.unprotected_after == on("02-28")
  })
}

// ## Through the page

fn badges(tab: BrowserTab) -> List<Text> { tab.texts(css(".own-marks .badge")) }

test "an orchestra sees how safe each of its marked sets is, and no other set" with test_tabs {
  play(() => {
    library = open_library()
    _ = library.marked_set("A", library.brno, keep: "04-01")
    _ = library.marked_set("B", library.brno, keep: "03-31")
    _ = library.marked_set("C", library.brno, keep: "02-28")
    book_set(
      library,
      request(library, library.bo, "06-01", "06-10"),
      library.marked_set("D", library.brno),
    )
    book_set(
      library,
      request(library, library.ann, "07-01", "07-10"),
      library.marked_set("E", library.brno),
    )
    _ = library.marked_set("F", library.zlin)

    tab = library.ann.open_tab("/marks")
    expect badges(tab) == ["Protected", "Ending soon", "Not protected", "Due to be erased", "Held"]
    expect tab.texts(css(".forecast")) == [
      "Kept until 1 Apr 2027.",
      "Kept until 31 Mar 2027.",
      "Protection ended on 28 Feb 2027.",
      "No keep date is set. The set is booked for another orchestra from 1 Jun 2027, and the marks will be erased when it's sent. The set may be sent sooner, unless the marks are protected.",
      "No keep date is set. Held for the loan on 1 Jul 2027.",
    ]
    expect not tab.screen().contains("Zlín")
  })
}

test "wherever an orchestra reads the day of an erasure, it reads that the set may go sooner"
    with test_tabs {
  play(() => {
    library = open_library()
    (id, since) = (request(library, library.bo, "08-01", "08-10"), checkpoint())
    book_set(library, id, library.marked_set("A", library.brno))
    tab = library.ann.open_tab(each("/", "/marks", "/works/{library.work}"))
    tab.click("Keep date for Asrael (Suk), set A")
    told = mail_to("ann", since) + tab.texts(css(".forecast, dialog .alert"))
    expect told.size == 3
    for text in told {
      expect text.contains("from 1 Aug 2027")
      expect text.ends_with("The set may be sent sooner, unless the marks are protected.")
    }
  })
}

test "marks move to the erased list as their set is sent to someone else" with test_tabs {
  play(() => {
    library = open_library()
    id = request(library, library.bo, "03-01", "03-10")
    book_set(library, id, library.marked_set("A", library.brno))
    tab = library.ann.open_tab("/marks")
    send_loan(library, id)
    expect becomes_true(15s, () => tab.is_visible("There are no marked sets in the library."))
    expect tab.is_visible("1 Mar 2027") and tab.is_visible("Lent again while unprotected")

    theirs = library.bo.open_tab("/marks")
    expect badges(theirs) == ["On loan"] and not theirs.is_visible("Erased marks")
    return_loan(library, id, is_marked: false)
    expect becomes_true(15s, () => theirs.is_visible("Came back with no marks"))
    expect badges(theirs).is_empty()
  })
}

test "an orchestra renews a protection that had ended" with test_tabs {
  play(() => {
    library = open_library()
    _ = library.marked_set("A", library.brno, keep: "02-01")
    tab = library.ann.open_tab("/marks")
    tab.click("Keep date for Asrael (Suk), set A")
    tab.type("Keep until", "2028-06-30")
    tab.click("Save")
    expect badges(tab) == ["Protected"] and tab.is_visible("Kept until 30 Jun 2028.")
  })
}

test "an orchestra gives up a protection, which ends at once" with test_tabs {
  play(() => {
    library = open_library()
    _ = library.marked_set("A", library.brno, keep: "12-31")
    tab = library.ann.open_tab("/marks")
    tab.click("Keep date for Asrael (Suk), set A")
    tab.type("Keep until", "")
    tab.click("Save")
    expect badges(tab) == ["Not protected"] and tab.is_visible("Protection ended on 28 Feb 2027.")
  })
}

test "marks that are erased while their keep date is being sent aren't brought back"
    with test_tabs {
  play(() => {
    library = open_library()
    (set, id) =
      (library.marked_set("A", library.brno), request(library, library.bo, "04-01", "04-10"))
    book_set(library, id, set)
    tab = library.ann.open_tab("/marks")
    tab.click("Keep date for Asrael (Suk), set A")
    tab.type("Keep until", "2027-03-20")
    tab.set_network(:late_request(2s))
    tab.click("Save")
    send_loan(library, id)
    expect becomes_true(15s, () => tab.is_visible("Those marks are no longer in the set."))
    expect library.set(set).marks?.orchestra_name == "Zlín Sinfonia"
  })
}

test "an orchestra's overview has its open loans, and just the marks that are at risk"
    with test_tabs {
  play(() => {
    library = open_library()
    safe = library.marked_set("A", library.brno, keep: "12-31")
    (_, _) = (library.marked_set("B", library.brno), library.marked_set("C", library.zlin))
    _ = request(library, library.bo, "08-01", "08-10")
    _ = request(library, library.ann, "06-01", "06-10")
    book_set(library, request(library, library.ann, "04-01", "04-10"), library.clean_set("D"))
    past = request(library, library.ann, "03-01", "03-02")
    book_set(library, past, safe)
    send_loan(library, past)
    return_loan(library, past)

    tab = library.ann.open_tab("/")
    expect tab.texts(css(".stats dd")) == ["2", "2", "1"]
    expect tab.texts(css(".tray .badge")) == ["Booked", "Requested"]
    expect tab.texts(css(".tray strong"))
      == ["You'll get a clean set.", "We'd propose set A, with your own marks."]
    expect tab.texts(css(".own-marks hgroup p")) == ["Suk · Set B · Marked Jan 2027"]
  })
}

test "a librarian looks up one orchestra's marks and loans" with test_tabs {
  play(() => {
    library = open_library()
    (_, _) =
      (library.marked_set("A", library.brno), library.marked_set("B", library.zlin, keep: "12-31"))
    _ = request(library, library.ann, "04-01", "04-10")
    _ = request(library, library.bo, "05-01", "05-10")
    tab = library.librarian.open_tab("/orchestras/{library.zlin}")
    expect tab.texts(css(".forecast")) == ["Kept until 31 Dec 2027."]
    expect tab.is_visible("1–10 May 2027") and not tab.is_visible("1–10 Apr 2027")
  })
}

test "marks are still protected on their last day, and at risk once they're booked over"
    with test_tabs {
  play(() => {
    library = open_library()
    _ = library.marked_set("A", library.brno, keep: "03-01")
    book_set(
      library,
      request(library, library.bo, "06-01", "06-10"),
      library.marked_set("B", library.brno),
    )
    expect badges(library.ann.open_tab("/")) == ["Ending soon", "Due to be erased"]
  })
}

test "a later keep date is only advised for marks that it could save" with test_tabs {
  play(() => {
    library = open_library()
    (advice, too_late) = (
      "If you'll play one of these again, set a later keep date.",
      "No keep date can save these, since their sets are booked for other orchestras.",
    )

    booked_over = library.marked_set("A", library.brno, keep: each(none, some("03-20")))
    book_set(library, request(library, library.bo, "06-01", "06-10"), booked_over)
    tab = library.ann.open_tab("/")
    expect tab.is_visible(too_late) and not tab.is_visible(advice)

    _ = library.marked_set("B", library.brno, keep: "03-20")
    tab.reload()
    expect tab.texts(css(".risk-group > p, .risk-group hgroup p"))
      == [advice, "Suk · Set B · Marked Jan 2027", too_late, "Suk · Set A · Marked Jan 2027"]
  })
}

test "a work's page has only the marks in that work" with test_tabs {
  play(() => {
    library = open_library()
    _ = library.marked_set("A", library.brno)
    tab = library.ann.open_tab("/works/{add_work(library.librarian, "Suk", "Ripening")}")
    expect tab.is_visible("None of our sets of this work has your marks in it.")
  })
}
