import calls { Edit, Seen }
import server/access_test { Customer }
import server/scenarios { TestClient, anonymous }
import server/two_worlds
import ./account { joined, signed_in }
import ./answers
import ./diary { Marks }
import ./dispatch
import ./lending { Choice }
import ./loans { Dates }
import ./main { play }
import ./outlook
import ./people { invited }
import ./requests { Request }
import ./sets { SetDetails }
import ./testing/days { on, terms }
import ./testing/fixture { Library, open_library }
import ./testing/steps {
  add_orchestra, add_work, asking_call, book_set, change_keep, keep_call, request, send_loan,
  status,
}

// This fails if an orchestra can see or change what's another's, or use what's only for librarians.
// It finds each export by itself. The list has what's meant to be shared.
test "each route keeps users apart" with scenarios {
  set_time_limit(5m)
  access_test.run(play, set_up_users, [
    :shared("/_calls/account/join"),
    :shared("/_calls/reset/*"),
    :shared("/_calls/catalog/list"),
    :shared("/_calls/catalog/one"),
    :shared_input("POST /_calls/requests/add", "work_id"),  // The catalog is everyone's.
    :shared_input("POST /_calls/outlook/preview", "work_id"),
  ])
}

// The test above lets a `:shared` route send anything. This one plays a scene twice, changing only
// a secret, and fails if any route then sends an outsider something different. So do the next two.
test "only staff can tell what a member's email address is" with scenarios {
  set_time_limit(5m)
  two_worlds.run(play, worlds => {
    (admin, (bo, _)) = (signed_in("admin"), invited("bo"))
    _ = worlds.secretly_either(
      owner: admin,
      outsiders: [bo, anonymous()],
      () => admin.post_call(Server.people.invite("Ann", "ann@example.com", :member)),
      () => admin.post_call(Server.people.invite("Ann", "amy@example.com", :member)),
    )
  })
}

test "an orchestra can't tell who else has marked a set" with scenarios {
  set_time_limit(5m)
  keep = each(on("03-15"), on("12-31"))
  two_worlds.run(play, worlds => {
    library = open_library()
    (admin, plzen) = (library.librarian, add_orchestra(library.librarian, "Plzeň Opera"))
    set = library.clean_set("A")
    _ = worlds.secretly_either(
      owner: admin,
      outsiders: [library.ann, anonymous()],
      () => admin.post_call(Server.sets.record_marks(set, library.zlin, on("01-10"), keep)),
      () => admin.post_call(Server.sets.record_marks(set, plzen, on("01-10"), keep)),
    )

    ask_about(library, set)
  })
}

test "an orchestra can't tell who else has rented a set, even one that erased its marks"
    with scenarios {
  set_time_limit(5m)
  is_sent = each(false, true)
  two_worlds.run(play, worlds => {
    library = open_library()
    (admin, plzen) = (library.librarian, add_orchestra(library.librarian, "Plzeň Opera"))
    (set, dates) = (library.marked_set("A", library.brno), Dates(terms("03-05", "03-20")))
    _ = worlds.secretly_either(
      owner: admin,
      outsiders: [library.ann, anonymous()],
      () => admin.post_call(Server.requests.add(library.work, Request {
        dates,
        orchestra: library.zlin,
      })),
      () => admin.post_call(Server.requests.add(library.work, Request { dates, orchestra: plzen })),
    )

    theirs = admin.send(Server.loans.list())[0].status.id
    book_set(library, theirs, set)
    if is_sent { send_loan(library, theirs) }
    ask_about(library, set)
  })
}

// Ann makes the calls whose arguments the test couldn't guess, including those that she's refused.
fn ask_about(library: Library, set: Str) {
  ann = library.ann
  for from in ["03-10", "04-01"] {
    _ = ann.send(Server.outlook.preview(library.work, Dates(terms(from, "04-10"))))
  }

  loan = status(ann, request(library, ann, "04-01", "04-10"))
  _ = ann.send(Server.outlook.of_loan(loan.id))
  _ = ann.post_call(Server.account.introduce("Zlín Sinfonia"))
  _ = ann.post_call(Server.lending.book(Seen.of(Choice { loan, set, label: "A", effect: :clean })))
  _ = ann.post_call(Server.lending.decline(Seen.of(loan), ""))
  _ = ann.post_call(Server.dispatch.take_back(Seen.of(loan), true))

  guess = Marks { orchestra: library.zlin, made_on: on("01-10") }
  _ = ann.post_call(Server.sets.erase_marks(set, Seen.of(guess), :mistake))
  _ = ann.post_call(keep_call(set, none, "06-30"))
}

// List what a lower role may use after `except`, so that a route that's added later is refused too.
const only_for_admins = """
  /_calls/people/* except /_calls/people/list /_calls/people/invite /_calls/people/withdraw
  /_calls/people/set_disabled /_calls/people/link
  """

// This is called for each of two users, on one server. If the test can't make an export work, it
// prints a line to add here, and a release waits for that.
fn set_up_users(name: Str) -> Customer {
  (newcomer, signed_out, admin) = (joined("new-{name}"), joined("old-{name}"), signed_in("admin"))
  newcomer.send(Server.account.introduce("{name} Sinfonia"))
  expect signed_out.post("/_calls/sign_out", "").status() == 204
  ((clerk, _), (leaver, leaver_id)) =
    (invited("clerk-{name}", :staff), invited("left-{name}", :staff))
  user = borrower(admin, name)
  Customer {
    people: [user, newcomer],
    staff: [copy admin, copy clerk],  // They may see every user's data.
    staff_only: [
      "/_calls/people/*", "/_calls/orchestras/*", "/_calls/sets/*", "/_calls/lending/*",
      "/_calls/dispatch/*", "/_calls/desk/*", "/_calls/catalog/add", "/_calls/catalog/update",
      "/_calls/asking/*", "/_calls/slips/*",
    ],
    refused: [(signed_out, "/_calls/account/me"), (clerk, only_for_admins)],
    leavers: [(leaver, admin.new_call(Server.people.set_disabled(leaver_id, true)))],
  }
}

// Someone whose orchestra has marks in a set, and has asked for it again.
fn borrower(admin: TestClient, name: Str) -> TestClient {
  (orchestra, work) =
    (add_orchestra(admin, "{name} Philharmonic"), add_work(admin, "Suk", "Asrael"))
  (user, _) = invited(name, orchestra: orchestra)
  set = admin.send(Server.sets.add(work, SetDetails { label: "{name}'s" }))
  admin.send(Server.sets.record_marks(set, orchestra, on("01-10"), none))

  dates = Dates { from: on("04-01"), until: on("04-10") }
  _ = user.send(Server.outlook.preview(work, dates))
  _ = user.send(Server.requests.add(work, Request { dates, note: "For {name}" }))
  change_keep(user, set, none, "06-30", orchestra)
  be_asked(admin, user, name, work, set)
  user
}

// They say no for one request of a rival's, and have yet to answer for another.
fn be_asked(admin: TestClient, user: TestClient, name: Str, work: Str, set: Str) {
  wanted = Request {
    dates: Dates(terms("05-01", "05-10")),
    orchestra: add_orchestra(admin, "{name} Opera"),
  }

  admin.send(asking_call(admin, admin.send(Server.requests.add(work, wanted)), set))
  user.send(Server.answers.answer(set, user.send(Server.answers.waiting())[0].question.id, false))
  admin.send(asking_call(admin, admin.send(Server.requests.add(work, wanted)), set))
}
