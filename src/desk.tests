import test_tabs { BrowserTab, css, in_row }
import server/scenarios { wait }
import ./account { joined }
import ./main { play }
import ./people { invited }
import ./testing/fixture { open_library }
import ./testing/steps { book_set, request, send_loan }

with scenarios

fn figures(tab: BrowserTab) -> List<Text> { tab.texts(css(".stats dd")) }

test "the desk counts and lists what's waiting, with the most urgent first" with test_tabs {
  play(() => {
    library = open_library()
    for (label, until) in [("A", "03-09"), ("B", "03-01"), ("C", "03-03")] {
      id = request(library, library.bo, "03-01", until, keep: "12-31")
      book_set(library, id, library.clean_set(label))
      send_loan(library, id)
    }

    book_set(
      library,
      request(library, library.ann, "06-01", "06-10"),
      library.marked_set("D", library.zlin),
    )
    _ = request(library, library.bo, "07-01", "07-10")
    _ = request(library, library.ann, "06-05", "06-20")
    joined("cy").send(Server.account.introduce("Plzeň Opera"))
    wait(48h)

    tab = library.librarian.open_tab("/")
    expect figures(tab) == ["2", "0", "3", "1"]
    expect tab.texts(css("[aria-label=Requests] .loan-heading small"))
      == ["Brno Philharmonic · 5–20 Jun 2027", "Zlín Sinfonia · 1–10 Jul 2027"]
    expect tab.texts(css("[aria-label=Requests] .effect strong")) == ["Not free", "Their own marks"]
    expect tab.texts(css(".parcel-note")) == [
      "Sending it erases the marks of Zlín Sinfonia.",
      "They have a request waiting for this work too.",
    ]
    expect tab.texts(css(".due")) == ["2 days overdue", "Due back today", "Due back in 6 days"]
    expect tab.is_visible("1 newcomer is waiting to be linked to an orchestra.")
  })
}

test "bookings that are more than 30 days off are set apart, and aren't counted" with test_tabs {
  play(() => {
    library = open_library()
    for (label, from) in [("A", "04-01"), ("B", "03-31"), ("C", "03-01")] {
      book_set(library, request(library, library.ann, from, "04-10"), library.clean_set(label))
    }

    tab = library.librarian.open_tab("/")
    expect figures(tab) == ["0", "2", "0", "0"]
    expect tab.texts(css("[aria-label='To send'] strong")) == ["Set C", "Set B"]
    expect tab.texts(css("[aria-label='Booked for later'] strong")) == ["Set A"]

    wait(24h)
    tab.reload()
    expect figures(tab) == ["0", "3", "0", "0"] and not tab.is_visible("Booked for later")
  })
}

test "a librarian takes a loan from request to return without leaving the desk" with test_tabs {
  play(() => {
    library = open_library()
    (_, _) = (library.clean_set("A"), library.marked_set("B", library.brno))
    _ = request(library, library.ann, "03-01", "03-10")
    tab = library.librarian.open_tab("/")
    tab.click("Book set B")
    expect figures(tab) == ["0", "1", "0", "0"]
    tab.click("Send")
    tab.click("Send it")
    tab.click("Take back")
    tab.click("Record the return")
    expect figures(tab) == ["0", "0", "0", "0"] and tab.is_visible("Every set is on the shelf.")
  })
}

test "of two librarians who book the last set at once, the slower is told why not" with test_tabs {
  play(() => {
    library = open_library()
    set = library.clean_set("A")
    _ = request(library, library.ann, "04-01", "04-10")
    _ = request(library, library.bo, "04-05", "04-20")
    (slow, fast) = (library.librarian.open_tab("/"), invited("lena", :staff).0.open_tab("/"))
    slow.set_network(:late_request(2s))
    slow.click(in_row("Zlín Sinfonia · 5–20 Apr 2027", "Book set A"))
    fast.click(in_row("Brno Philharmonic · 1–10 Apr 2027", "Book set A"))
    expect scenarios.becomes_true(
      15s,
      () => slow.is_visible("The set is booked until 10 Apr 2027."),
    )
    expect library.set(set).bookings.map(booking => booking.orchestra_name) == ["Brno Philharmonic"]
  })
}
