import calls { Edit }
import server/saved_state
import server/scenarios { checkpoint, kill, run_command, set_peer, start, wait }
import ./account { signed_in }
import ./loans { Dates }
import ./main { play, play_beside }
import ./people { invited }
import ./requests { Request }
import ./testing/days { on }
import ./testing/fixture { Library, library_with_bara, open_library }
import ./testing/inbox { brno_mail, from_now, letters_to, mail_to, unreadable_setting }
import ./testing/relay { Relay, Treatment }
import ./testing/steps { add_work, book_set, cancel_loan, redate, request }

with scenarios, Relay = relay.mailboxes()

fn book_june(library: Library) -> Text {
  id = request(library, library.ann, "06-01", "06-10")
  book_set(library, id, library.clean_set("A"))
  id
}

test "news that waited out an outage comes before what happened after it" {
  play(() => {
    library = library_with_bara()
    id = request(library, library.ann, "06-01", "06-10", keep: "2028-03-01")
    (set, since) = (library.clean_set("A"), from_now())
    set_peer("smtp", :down)
    book_set(library, id, set)
    wait(90s)
    set_peer("smtp", :ok)
    redate(library.librarian, id, "06-01", "06-10")
    wait(5m)
    for name in ["ann", "bara"] {
      expect mail_to(name, since) == [
        "We've booked set A of Asrael (Suk) for you, for 1–10 Jun 2027. Your marks are to be kept until 1 Mar 2028.",
        "The library has removed the keep date of your booking of set A of Asrael (Suk), for 1–10 Jun 2027. It was 1 Mar 2028, and now there's none. Any other keep date of yours still stands.",
      ]
    }
  })
}

test "a subject is on one line, even if the work's title isn't" {
  play(() => {
    base = open_library()
    library = Library { ..base, work: add_work(base.librarian, "Suk", "Asrael\nSymphony") }
    since = from_now()
    _ = book_june(library)
    expect letters_to("ann", since).map(letter => letter.subject)
      == ["Your loan of Asrael Symphony (Suk)"]
  })
}

const booked_for_june = "We've booked set A of Asrael (Suk) for you, for 1–10 Jun 2027."

test "a notice that waited for a mail setting never goes to someone who was disabled meanwhile" {
  play(() => {
    library = open_library()
    ((_, bara), since) = (invited("bara", orchestra: library.brno), from_now())
    start(["MAIL_FROM={unreadable_setting}"])
    _ = book_june(library)
    library.librarian.send(Server.people.set_disabled(bara, true))
    start(["MAIL_FROM=app@example.com"])
    expect mail_to("ann", since) == [booked_for_june]

    library.librarian.send(Server.people.set_disabled(bara, false))
    wait(20m)
    expect mail_to("bara", since).is_empty()
  })
}

test "a server with no mail settings drops its notices, and doesn't send them once it has some" {
  play(() => {
    (library, since) = (library_with_bara(), from_now())
    start(["SMTP=", "MAIL_FROM=", "SITE_URL="])
    id = book_june(library)
    wait(1m)
    start([
      "SMTP={scenarios.mail_relay_address("smtp")}",
      "MAIL_FROM=app@example.com",
      "SITE_URL=https://app.example",
    ])
    wait(20m)
    expect brno_mail(since).is_empty()

    cancel_loan(library.librarian, id)
    expect brno_mail(since) == ["We've canceled your loan of Asrael (Suk) for 1–10 Jun 2027."]
  })
}

// What each mail that the relay has taken for them says that the library did.
fn news_of(name: Str) -> List<Text> {
  Relay.mail_of(name).map(mail => {
    Text(["booked", "canceled"].first_where(it => mail.contains("We've {it}")) else "")
  })
}

test "deferred mail keeps its order through a restart, and holds up nobody else's" {
  play_beside(relay.serve, () => {
    library = library_with_bara()
    relay.switch_over()
    Relay.treat("ann", :defer)
    id = book_june(library)
    wait(1m)

    // The relay may be taking her mail again by the time of the second.
    is_still_deferred = each(true, false)
    if not is_still_deferred { Relay.treat("ann", :accept) }
    cancel_loan(library.librarian, id)
    wait(2s)
    expect news_of("bara") == ["booked", "canceled"] and news_of("ann").is_empty()

    if each(true, false) { kill() }
    start([])
    Relay.treat("ann", :accept)
    wait(6m)
    expect news_of("ann") == ["booked", "canceled"] and news_of("bara") == ["booked", "canceled"]
  })
}

test "a notice that's refused for good doesn't hold up the next" {
  play_beside(relay.serve, () => {
    (library, since) = (open_library(), checkpoint())
    relay.switch_over()
    Relay.treat("ann", :refuse)
    id = book_june(library)
    wait(1m)
    Relay.treat("ann", :accept)
    cancel_loan(library.librarian, id)
    wait(2s)
    expect news_of("ann") == ["canceled"] and since.was_logged("gave up")
  })
}

// ## Whatever the relay does

// Has the orchestra sent a notice with this number in its subject.
fn notify(orchestra: Str, number: Int) {
  librarian = signed_in("admin")
  work = add_work(librarian, "Suk", "Opus {number}.")
  dates = Dates { from: on("06-01"), until: on("06-10") }
  cancel_loan(librarian, librarian.send(Server.requests.add(work, Request { dates, orchestra })))
}

fn numbers_of(name: Str) -> List<Int> {
  Relay.mail_of(name).map(mail => {
    mail.cut_text("Opus ").1?.cut('.').0.to_int() else panic("it has no number")
  })
}

type Person = ann | bara
type Step = notice | two_notices | treat(Person, Treatment) | pause(u8) | restart | crash
type Steps = List<Step> where it.size <= 12

test "nobody's notice overtakes an earlier one, or waits for another person's" (steps: Steps) {
  set_time_limit(3m)
  play_beside(relay.serve, () => {
    library = library_with_bara()
    relay.switch_over()
    Relay.treat("ann", :defer)
    var count = 0, refused = Set<Person>()
    for step in [Step.notice, :treat(:ann, :accept)] + steps + [Step.notice] {
      match step {
        :notice | :two_notices => for _ in 0..if step is :notice { 1 } else { 2 } {
          notify(library.brno, count)
          notify(library.zlin, count)
          count += 1
        }
        :treat(person, how) => {
          Relay.treat(person.name, how)
          if how is :refuse { refused.add(person) }
        }
        :pause(length) => wait(5s * Int(length))
        :restart => start([])
        :crash => {
          kill()
          start([])
        }
      }

      wait(2s)
      expect numbers_of("bo") == List.filled_by(count, i => Int(i))
    }

    for person in Person.all { Relay.treat(person.name, :accept) }
    notify(library.brno, count)
    wait(20m)
    for person in Person.all {
      numbers = numbers_of(person.name)
      expect numbers.last() == count and every i in 1..numbers.size { numbers[i - 1] < numbers[i] }
      expect refused.has(person) or numbers.size == count + 1
    }
  })
}

test "a crash while a line is being sent can repeat a notice, but doesn't lose or reorder one" {
  set_time_limit(3m)
  play_beside(relay.serve, () => {
    library = open_library()
    start(["SMTP={unreadable_setting}"])
    for number in 0..3 { notify(library.brno, number) }
    simulate(() => {
      relay.switch_over()
      wait(2s)
    })

    wait(20m)
    numbers = numbers_of("ann")
    expect numbers == numbers.sorted() and Set.of(numbers).size == 3
  })
}

test "each notice is given up after three days of its own, even if it waited behind another" {
  set_time_limit(3m)
  play_beside(relay.serve, () => {
    library = open_library()
    relay.switch_over()
    match each<Treatment?>(:defer, :ignore, none) {
      some(how) => Relay.treat("ann", how)
      none => start(["SMTP=127.0.0.1:2526"])  // Nothing is listening there.
    }

    for (number, pause) in [(0, 1h), (1, 1h), (2, 22h), (3, 1h), (4, 55h)] {
      notify(library.brno, number)
      wait(pause)
      start([])
    }

    Relay.treat("ann", :accept)
    relay.switch_over()
    wait(20m)
    expect numbers_of("ann") == [3, 4]
  })
}

test "the three days don't run while a mail setting is wrong" {
  play_beside(relay.serve, () => {
    library = open_library()
    start(["SMTP={unreadable_setting}"])
    for number in 0..3 { notify(library.brno, number) }
    wait(96h)
    Relay.treat("ann", :defer)
    relay.switch_over()
    wait(1h)
    Relay.treat("ann", :accept)
    wait(20m)
    expect numbers_of("ann") == [0, 1, 2]
  })
}

// ## Letters that an older build left

// That build tried each letter straight from `Letters`. This does so for a while, and only the
// first fails, so that it's no longer the first to be due.
fn older_build(_name: Str) -> u8 {
  {
    with saved_state.Store = database.open(state.store_options) {
      _ = tasks.within(200s, () => Letters {}.run_calls(database, :exact, job => {
        if job.value.notice.subject.contains("Opus 0.") { fail error.other("the relay is down") }
        fail jobs.again_in(1s)
      }))
    }
  } catch e {
    panic("the store didn't open: {e}")
  }

  0
}

test "notices that an older build left waiting are delivered, ahead of any new one" {
  play_beside(relay.serve, other_programs: older_build, () => {
    library = library_with_bara()
    start(["SMTP={unreadable_setting}"])
    for number in 0..3 { notify(library.brno, number) }
    scenarios.send_sigterm()
    expect run_command("", program: "older").exit_code == 0

    relay.switch_over()
    notify(library.brno, 3)
    wait(5s)
    expect numbers_of("ann") == [0, 1, 2, 3] and numbers_of("bara") == [0, 1, 2, 3]
  })
}
