import test_tabs { BrowserTab, css }
import server/scenarios { becomes_true, wait }
import ./loans
import ./main { play }
import ./testing/days { terms }
import ./testing/fixture { Library, open_library }
import ./testing/steps { book_set, choice_of, redate, request }

with scenarios

// What Brno is told about 1 to 10 May.
fn for_may(library: Library, keep: Str? = none) -> Outlook? {
  library.ann.send(Server.outlook.preview(library.work, Dates(terms("05-01", "05-10", keep))))
}

test "the preview follows the brief's order as sets are added" {
  play(() => {
    library = open_library()
    expect for_may(library) == Outlook { prospect: :none_free }
    _ = library.marked_set("A", library.zlin, keep: "05-01")
    expect for_may(library) == Outlook { prospect: :none_free }
    _ = library.marked_set("B", library.zlin, keep: "04-30")
    expect for_may(library) == Outlook { prospect: :used }
    _ = library.clean_set("C")
    expect for_may(library) == Outlook { prospect: :clean }
    _ = library.marked_set("D", library.brno)
    expect for_may(library) == Outlook { prospect: :own("D") }
  })
}

test "an orchestra is told why it can't have its own marks" {
  play(() => {
    library = open_library()
    (from, until, prospect, note) = each(
      ("04-01", "04-10", Prospect.used, "Your marks in set A are due to be erased before then."),
      (
        "05-05",
        "05-20",
        Prospect.none_free,
        "Your marks are in set A. The set is booked until 20 May 2027.",
      ),
    )
    book_set(
      library,
      request(library, library.bo, from, until),
      library.marked_set("A", library.brno),
    )
    expect for_may(library) == Outlook { prospect, notes: [note] }
  })
}

test "an orchestra is told when only its keep date is in the way" {
  play(() => {
    library = open_library()
    book_set(library, request(library, library.bo, "06-01", "06-10"), library.clean_set("A"))
    expect for_may(library, keep: "06-01")?.notes
      == ["Set A is free with an earlier keep date, or none."]
    expect for_may(library, keep: "05-31") == Outlook { prospect: :clean }
  })
}

// ## Through the page

fn headline(tab: BrowserTab) -> List<Text> { tab.texts(css(".outlook strong")) }

test "the outlook shows as the dates are typed, and then for the set that's booked" with test_tabs {
  play(() => {
    library = open_library()
    (_, clean) = (library.marked_set("A", library.brno), library.clean_set("B"))
    tab = library.ann.open_tab("/works/{library.work}")
    expect headline(tab).is_empty() and tab.count(css(".own-marks")) == 1
    tab.type("First day", "2027-05-01")
    tab.type("Last day", "2027-05-10")
    expect headline(tab) == ["We'd propose set A, with your own marks."]
    tab.click("Send the request")
    expect headline(tab) == ["We'd propose set A, with your own marks."]

    book_set(library, library.ann.send(Server.loans.list())[0].status.id, clean)
    expect becomes_true(15s, () => headline(tab) == ["You'll get a clean set."])
  })
}

fn notes(tab: BrowserTab) -> List<Text> { tab.texts(css(".outlook p")) }

fn type_days(tab: BrowserTab, from: Str, until: Str) {
  tab.type("First day", "2027-{from}")
  tab.type("Last day", "2027-{until}")
}

test "marks that will be gone by the first day are only said to be due for erasing" with test_tabs {
  play(() => {
    library = open_library()
    a = library.marked_set("A", library.brno)
    book_set(library, request(library, library.bo, "04-01", "04-10", keep: "12-31"), a)
    doomed = "Your marks in set A are due to be erased before then."
    booked = "Your marks are in set A. The set is booked until 10 Apr 2027."
    tab = library.ann.open_tab("/works/{library.work}")
    for (from, until, note) in [
      ("05-01", "05-10", doomed),
      ("04-05", "04-15", doomed),
      ("04-02", "04-15", doomed),
      ("04-01", "04-15", booked),
      ("03-25", "04-05", booked),
    ] {
      type_days(tab, from, until)
      expect headline(tab) == ["No set is free for these dates."] and notes(tab) == [note]
    }

    _ = library.clean_set("B")
    id = request(library, library.ann, "05-01", "05-10")
    tab.visit("/loans/{id}")
    expect headline(tab) == ["We'd propose a clean set."] and notes(tab) == [doomed]
    expect choice_of(library, id, a).effect
      == :unavailable("The marks in the set are protected until 31 Dec 2027.")
  })
}

test "nobody is told to drop a keep date unless that would free the set" with test_tabs {
  play(() => {
    library = open_library()
    is_clean = each(false, true)
    a = if is_clean { library.clean_set("A") } else { library.marked_set("A", library.zlin) }
    book_set(library, request(library, library.bo, "09-01", "09-10"), a)
    advice: List<Text> = if is_clean {
      ["Set A is free with an earlier keep date, or none."]
    } else {
      []
    }

    tab = library.ann.open_tab("/works/{library.work}")
    type_days(tab, "05-01", "05-10")
    tab.type("Keep the marks until", "2027-12-31")
    expect headline(tab) == ["No set is free for these dates."] and notes(tab) == advice
    tab.click("Send the request")
    expect headline(tab) == ["No set is free for these dates."] and notes(tab) == advice

    id = copy library.ann.send(Server.loans.list())[0].status.id
    if is_clean {
      redate(library.ann, id, "05-01", "05-10", keep: "08-31")
      expect choice_of(library, id, a).effect is :clean
      return
    }

    awaited = "The marks in the set are being kept for a loan on 1 Sep 2027."
    expect choice_of(library, id, a).effect == :unavailable(awaited)
    expect book_set(library, id, a) fails e and e.message == awaited
    redate(library.ann, id, "05-01", "05-10")
    expect choice_of(library, id, a).effect == :unavailable(awaited)
  })
}

test "a set that's booked for an orchestra is its own for a later loan, and used for another's"
    with test_tabs {
  play(() => {
    library = open_library()
    book_set(library, request(library, library.ann, "04-01", "04-10"), library.clean_set("A"))
    june = request(library, library.ann, "06-01", "06-10")
    expect headline(library.ann.open_tab("/loans/{june}"))
      == ["We'd propose set A, as you leave it after your earlier loan."]
    expect library.librarian.open_tab("/").texts(css(".effect strong, .effect small"))
      == ["Their own set", "With whatever they mark by 10 Apr 2027"]

    july = request(library, library.bo, "07-01", "07-10")
    expect headline(library.bo.open_tab("/loans/{july}"))
      == ["We'd propose a used set, with its old marks rubbed out."]
  })
}

test "a request that nobody answers has an outlook through its last day, and no set after that"
    with test_tabs {
  play(() => {
    library = open_library()
    (_, id) = (library.clean_set("A"), request(library, library.ann, "03-01", "03-02"))
    wait(24h)
    tab = library.ann.open_tab("/")
    expect tab.texts(css(".tray strong")) == ["We'd propose a clean set."]

    wait(24h)
    tab.reload()
    expect tab.is_visible("These dates have passed.") and tab.count(css(".tray strong")) == 0
    office = library.librarian.open_tab("/loans/{id}")
    expect office.texts(css(".choices h3, .choices strong, .choices small"))
      == ["Set A", "Not free", "The loan's last day has passed. Change its dates, or cancel it."]
  })
}
