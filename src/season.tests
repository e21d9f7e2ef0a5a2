// A library in the middle of a busy season, for tests of whole screens and for taking pictures.
import test_tabs
import server/scenarios { TestClient, wait }
import ./account { joined, signed_in }
import ./catalog { WorkDetails }
import ./loans { Dates }
import ./main { play }
import ./orchestras { OrchestraDetails }
import ./people { invited }
import ./requests { Request }
import ./testing/days { terms }
import ./testing/fixture { Library }
import ./testing/steps { book_set, send_loan }

// `library.work` is Má vlast, and `waiting` is Brno's request for it.
pub data Season { library: Library, waiting: Text, booked: Text, overdue: Text }

pub fn busy_season() -> Season {
  librarian = signed_in("admin")
  [brno, zlin, linz] = [
    ("Filharmonie Brno", "Komenského náměstí 8, 602 00 Brno"),
    ("Bohuslav Martinů Philharmonic", "nám. T. G. Masaryka 5556, 760 01 Zlín"),
    ("Bruckner Orchester Linz", "Promenade 39, 4020 Linz, Austria"),
  ].map(((name, address)) => librarian.send(Server.orchestras.add(OrchestraDetails {
    name,
    address,
  }))) else never

  (ann, bo) = (invited("Anna", orchestra: brno).0, invited("Bohdan", orchestra: zlin).0)
  joined("Clara").send(Server.account.introduce("Dresdner Philharmonie"))
  base = Library { librarian, ann, bo, brno, zlin, work: "" }
  (made, contents) = ("2025-05-20", "Score, winds, strings 8.7.6.5.4")

  vlast = with_work(base, "Smetana, Bedřich", "Má vlast")
  _ = vlast.marked_set("A", brno, "2028-06-30", made, contents)
  _ = vlast.marked_set("B", linz, "08-31", made, contents)
  _ = vlast.marked_set("C", zlin, "2026-09-30", made, contents)
  book_set(vlast, ask(vlast, linz, "09-06", "10-01", "12-31"), vlast.clean_set("D"))

  ninth = with_work(base, "Dvořák, Antonín", "Symphony No. 9 “From the New World”")
  booked = ask(ninth, zlin, "03-22", "04-16", "12-31")
  book_set(ninth, booked, ninth.marked_set("A", brno, "2026-12-31", made, contents))

  taras = with_work(base, "Janáček, Leoš", "Taras Bulba")
  _ = taras.marked_set("A", brno, "03-31", made, contents)
  _ = ask(taras, linz, "04-12", "05-03", none)

  asrael = with_work(base, "Suk, Josef", "Asrael Symphony")
  overdue =
    lend(asrael, linz, asrael.marked_set("A", brno, "2025-06-30", made, contents), until: "03-05")
  frescoes = with_work(base, "Martinů, Bohuslav", "The Frescoes of Piero della Francesca")
  _ = lend(frescoes, brno, frescoes.clean_set("A"), until: "03-26")

  waiting = ask(vlast, brno, "05-03", "05-28", "12-31")
  wait(168h)
  Season { library: vlast, waiting, booked, overdue }
}

fn with_work(library: Library, composer: Str, title: Str) -> Library {
  scoring = "3.2.2.2 - 4.2.3.1 - timp, perc, hp - strings"
  details = WorkDetails { composer, title, edition: "Critical edition", scoring }
  Library { ..library, work: library.librarian.send(Server.catalog.add(details)) }
}

fn ask(library: Library, orchestra: Str, from: Str, until: Str, keep: Str?) -> Text {
  note = "Subscription concerts. Please add a ninth desk of first violins."
  request = Request { dates: Dates(terms(from, until, keep)), note, orchestra }
  library.librarian.send(Server.requests.add(library.work, request))
}

fn lend(library: Library, orchestra: Str, set: Str, until: Str) -> Text {
  id = ask(library, orchestra, "03-01", until, "11-30")
  book_set(library, id, set)
  send_loan(library, id)
  id
}

test "no screen shows an orchestra another's name" with scenarios, test_tabs {
  play(() => {
    Season { library, waiting, booked, overdue } = busy_season()
    tab = library.ann.open_tab("/")
    own: List<Text> = ["/marks", "/loans", "/catalog", "/works/{library.work}", "/loans/{waiting}"]
    for address in own + ["/loans/{booked}", "/loans/{overdue}", "/orchestras", "/people"] {
      tab.visit(address)
      expect tab.is_visible("Go to the first page") != own.has(address)
    }

    received = tab.received_text()
    expect received.contains("Filharmonie Brno")
    expect not ["Martinů Philharmonic", "Linz", "Bohdan", library.zlin].any(
      it => received.contains(it)
    )
  })
}
