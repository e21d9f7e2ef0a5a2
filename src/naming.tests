// Two works can share a title, so whatever names one gives its composer too.
import calls { Seen }
import test_tabs { BrowserTab, css }
import server/scenarios { Checkpoint, checkpoint, wait }
import ./catalog { WorkDetails }
import ./main { play }
import ./marks
import ./testing/fixture { Library, open_library }
import ./testing/inbox { Received, letters_to }
import ./testing/steps {
  add_work, answer_call, ask_about, book_set, cancel_loan, decline, request, send_loan,
  withdrawal_call,
}

with scenarios

fn check_row_says_mahler(tabs: [BrowserTab]) {
  for tab in tabs {
    tab.reload()
    [row] = tab.texts(css(".tray > li")) else panic("not one row")
    expect row.contains("Symphony No. 5") and row.contains("Mahler")
  }
}

test "the desk, Send's confirmation and the mail tell two works of one title apart" with test_tabs {
  play(() => {
    library = open_library()
    (librarian, title) = (library.librarian, "Symphony No. 5")
    details = WorkDetails { composer: "Mahler", title, edition: "Peters 2002" }
    mahler = Library { ..library, work: librarian.send(Server.catalog.add(details)) }
    beethoven = Library { ..library, work: add_work(librarian, "Beethoven", title) }
    _ = beethoven.marked_set("A", library.brno, keep: "12-31")
    _ = mahler.marked_set("A", library.brno)
    (_, since) = (request(mahler, library.bo, "03-08", "03-20"), checkpoint())

    (desk, overview) = (librarian.open_tab("/"), library.bo.open_tab("/"))
    check_row_says_mahler([desk, overview])
    desk.click("Book set A")
    check_row_says_mahler([desk, overview])
    desk.click("Send")
    expect desk.has_text(css("dialog"), "Send Symphony No. 5 (Mahler) to Zlín Sinfonia?")
    expect desk.has_text(css("dialog"), "Edition: Peters 2002.")
    desk.click("Erase and send")
    check_row_says_mahler([desk, overview])

    letters = letters_to("ann", since) + letters_to("bo", since)
    expect letters.size == 4
    for Received { subject, body } in letters {
      expect subject.contains("Mahler") and body.contains("Mahler")
      expect not subject.contains("Beethoven") and not body.contains("Beethoven")
    }

    expect library.ann.send(Server.marks.report()).surviving.map(it => it.name.composer)
      == ["Beethoven"]
  })
}

test "Send's confirmation says nothing of an edition that's blank" with test_tabs {
  play(() => {
    library = open_library()
    details = WorkDetails { composer: "Suk", title: "Ripening", edition: each("", " ") }
    ripening = Library { ..library, work: library.librarian.send(Server.catalog.add(details)) }
    book_set(ripening, request(ripening, library.bo, "03-01", "03-20"), ripening.clean_set("A"))
    desk = library.librarian.open_tab("/")
    desk.click("Send")
    expect desk.has_text(css("dialog"), "Nobody's marks are erased.")
    expect not desk.has_text(css("dialog"), "Edition")
  })
}

test "each kind of mail gives the composer and the title, in its subject and its text" {
  play(() => {
    (library, since) = (open_library(), checkpoint())
    (librarian, set) = (library.librarian, library.marked_set("A", library.brno, keep: "03-20"))
    id = request(library, library.bo, "03-02", "03-02")
    ask_about(library, id, set)
    librarian.send(withdrawal_call(library, id, set))
    ask_about(library, id, set)
    library.ann.send(answer_call(library, true))
    wait(48h)
    decline(library, id)
    cancel_loan(librarian, request(library, library.bo, "06-01", "06-10"))

    letters = letters_to("ann", since) + letters_to("bo", since)
    for kind in [
      "Would you let them go",
      "That question has ended",
      "has shortened the keep date",
      "is 20 Mar 2027 again",
      "are protected until",
      "We didn't send you",
      "we can't lend you",
      "We've canceled",
    ] {
      expect letters.any(letter => letter.body.contains(kind))
    }

    for Received { subject, body } in letters {
      expect ["Suk", "Asrael"].all(word => subject.contains(word) and body.contains(word))
    }
  })
}

// ## Every screen and dialog

// The composer has to be on the title's own line, or on one next to it.
fn check_names_composer(lines: [Text]) {
  for at, line in lines {
    if line.contains("Asrael") {
      expect lines[max(at - 1, 0)..min(at + 2, lines.size)].join(" ").contains("Suk")
    }
  }
}

// A table's headings only sort it.
const buttons = "main button:not([disabled], th button)"

// These buttons change the records at once, and open no dialog.
const acts_at_once: [Str] = ["Ask about", "Book set", "Move to set", "No, keep them", "Withdraw"]

fn check_screen(tab: BrowserTab, address: Str) {
  tab.visit(address)
  check_names_composer([tab.title()])
  check_names_composer(tab.screen().lines().map(line => Text(line)))
  expect tab.count(css("[aria-label*=Asrael]:not([aria-label*=Suk])")) == 0

  for label in tab.texts(css(buttons)) {
    button = css(buttons, text: label)
    if label == "" or acts_at_once.any(it => label.starts_with(it)) { continue }

    tab.click(button)
    check_names_composer(tab.texts(css("dialog")))
    tab.visit(address)
  }
}

test "no screen, window title, label or dialog names a work without its composer" with test_tabs {
  set_time_limit(3m)
  play(() => {
    library = open_library()
    (kept, lost) =
      (library.marked_set("A", library.brno, keep: "12-31"), library.marked_set("B", library.brno))
    out = request(library, library.bo, "03-01", "03-10", keep: "12-31")
    book_set(library, out, lost)
    send_loan(library, out)
    booked = request(library, library.bo, "06-01", "06-10", keep: "12-31")
    book_set(library, booked, library.clean_set("C"))
    waiting = request(library, library.bo, "03-05", "06-05")
    ask_about(library, waiting, kept)

    shared: List<Text> = ["/", "/loans", "/catalog", "/works/{library.work}"]
    of_loans = [waiting, booked, out].map(id => "/loans/{id}")
    for (who, addresses) in [
      (library.librarian, shared + of_loans + ["/loans/{out}/slip", "/orchestras/{library.brno}"]),
      (library.ann, shared + ["/marks"]),
      (library.bo, shared + of_loans),
    ] {
      tab = who.open_tab("/")
      for address in addresses { check_screen(tab, address) }
    }
  })
}
