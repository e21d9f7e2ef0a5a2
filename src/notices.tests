import calls { Edit }
import server/scenarios { checkpoint, kill, set_peer, start, wait }
import ./asking { cancel_loan, from_now, next_year }
import ./diary { on }
import ./fixture { Library, open_library }
import ./lending { book_set }
import ./loans { Dates }
import ./main { play, play_beside }
import ./news { mail_to }
import ./people { invited }
import ./relay { Relay }
import ./requests { Request, redate, request }

with scenarios, Relay = relay.mailboxes()

// Bára works for Brno too.
fn library_with_bara() -> Library {
  library = open_library()
  _ = invited("bara", orchestra: library.brno)
  library
}

test "news that waited out an outage comes before what happened after it" {
  play(() => {
    library = library_with_bara()
    dates = Dates { from: on("06-01"), until: on("06-10"), keep_until: next_year("03-01") }
    id = library.ann.send(Server.requests.add(library.work, Request { dates }))
    (set, since) = (library.clean_set("A"), from_now())
    set_peer("smtp", :down)
    book_set(library, id, set)
    wait(90s)
    set_peer("smtp", :ok)
    redate(library.librarian, id, "06-01", "06-10")
    wait(5m)
    for name in ["ann", "bara"] {
      expect mail_to(name, since) == [
        "We've booked set A of Asrael (Suk) for you, for 1–10 Jun 2027. Your marks are to be kept until 1 Mar 2028.",
        "The library has removed the keep date of your booking of set A of Asrael (Suk), for 1–10 Jun 2027. It was 1 Mar 2028, and now there's none. Any other keep date of yours still stands.",
      ]
    }
  })
}

// What each mail that the relay has taken for them says that the library did.
fn news_of(name: Str) -> List<Text> {
  Relay.mail_of(name).map(mail => {
    Text(["booked", "canceled"].first_where(it => mail.contains("We've {it}")) else "")
  })
}

fn book_june(library: Library) -> Text {
  id = request(library, library.ann, "06-01", "06-10")
  book_set(library, id, library.clean_set("A"))
  id
}

test "deferred mail keeps its order through a restart, and holds up nobody else's" {
  play_beside(relay.serve, () => {
    library = library_with_bara()
    relay.switch_over()
    Relay.treat("ann", :defer)
    id = book_june(library)
    wait(1m)

    // The relay may be taking her mail again by the time of the second.
    is_still_deferred = each(true, false)
    if not is_still_deferred { Relay.treat("ann", :accept) }
    cancel_loan(library.librarian, id)
    wait(2s)
    expect news_of("bara") == ["booked", "canceled"] and news_of("ann").is_empty()

    if each(true, false) { kill() }
    start([])
    Relay.treat("ann", :accept)
    wait(6m)
    expect news_of("ann") == ["booked", "canceled"] and news_of("bara") == ["booked", "canceled"]
  })
}

test "a notice that's refused for good doesn't hold up the next" {
  play_beside(relay.serve, () => {
    (library, since) = (open_library(), checkpoint())
    relay.switch_over()
    Relay.treat("ann", :refuse)
    id = book_june(library)
    wait(1m)
    Relay.treat("ann", :accept)
    cancel_loan(library.librarian, id)
    wait(2s)
    expect news_of("ann") == ["canceled"] and since.was_logged("gave up")
  })
}
