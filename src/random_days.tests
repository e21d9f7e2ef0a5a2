// People do things at random, and whatever the server accepts is played out on a model of the real
// shelves. The model shares no code with the diaries, and only knows what would harm an orchestra.
import calls { Edit, Seen }
import random
import time { Date }
import server/scenarios { TestClient, wait }
import ./account { signed_in }
import ./diary { on }
import ./dispatch { return_loan, send_loan }
import ./fixture { Library, open_library }
import ./lending { book_set }
import ./loans { Dates, ShownLoan }
import ./main { play }
import ./marks { Keep }
import ./requests { Request }
import ./outlook

// A box of parts. `promised` is the last day that the pencil marks were promised to be kept.
data Parts { is_out: Bool = false, pencil: Text? = none, promised: Date? = none }

data World {
  library: Library,
  shelves: Map<Text, Parts>,
  today: Date = on("03-01"),
  told_own: Set<Text> = Set(),  // the booked loans that were told they'd get their own marks
  sent_count: Int = 0,
}

fn World.client(self, orchestra: Str) -> TestClient {
  if orchestra == @library.brno { @library.ann } else { @library.bo }
}

fn World.in_days(self, days: Int) -> Date { @today.plus_days(days) else never }

// A run can outlast a session, so everyone signs in each morning.
fn World.next_day(edit self) {
  wait(24h)
  @today = @in_days(1)
  @library = Library {
    ..@library,
    librarian: signed_in("admin"),
    ann: signed_in("ann"),
    bo: signed_in("bo"),
  }
}

fn World.request(self, orchestra: Str, edit rng: random.Rng) {
  start = rng.below(8)
  end = start + rng.below(2)
  keep_until = if rng.below(3) == 0 { some(@in_days(end + rng.below(4))) } else { none }
  dates = Dates { from: @in_days(start), until: @in_days(end), keep_until }
  _ = @client(orchestra).send(Server.requests.add(@library.work, Request { dates }))
}

fn World.book(edit self, loan: ShownLoan, set: Str) {
  id = loan.status.id
  book_set(@library, id, set)
  _ = @told_own.swap_remove(id)
  if @client(loan.orchestra).send(Server.outlook.of_loan(id))?.prospect is some(:own(_)) {
    _ = @told_own.add(id)
  }
}

fn World.send(edit self, loan: ShownLoan) {
  send_loan(@library, loan.status.id)
  set = loan.status.set else never
  parts = @shelves.get(set) else never
  expect not parts.is_out

  var promised = loan.status.dates.keep_until
  if parts.pencil == loan.orchestra {
    promised = [promised, parts.promised].filter_map(day => day).max()
  } else {
    expect parts.promised is not some(day) or day < @today
    expect not @told_own.has(loan.status.id)
  }

  @shelves[set] = Parts { is_out: true, pencil: loan.orchestra, promised }
  @sent_count += 1
}

fn World.take_back(edit self, loan: ShownLoan, is_marked: Bool) {
  return_loan(@library, loan.status.id, is_marked)
  set = loan.status.set else never
  parts = @shelves.get(set) else never
  @shelves[set] = if is_marked { Parts { ..parts, is_out: false } } else { Parts {} }
  if not is_marked { @told_own.clear() }
}

fn World.keep(edit self, orchestra: Str, set: Str, until: Date?) {
  parts = @shelves.get(set) else never
  change = Edit.of(Keep { until: parts.promised }, Keep { until })
  _ = @client(orchestra).send(Server.marks.keep(set, none, change))
  expect parts.pencil == orchestra
  @shelves[set] = Parts { ..parts, promised: until }
}

fn World.move_along(edit self, loan: ShownLoan, set: Str, edit rng: random.Rng) {
  is_given_up = loan.status.dates.until < @today or rng.below(20) == 0
  match loan.status.stage {
    :out => @take_back(loan, is_marked: rng.below(6) > 0)
    _ if is_given_up => @client(loan.orchestra).send(Server.requests.cancel(Seen.of(loan.status)))
    :booked if loan.status.dates.from <= @today or rng.below(6) == 0 => @send(loan)
    :booked if rng.below(6) > 0 => {}
    else => @book(loan, set)
  }
}

fn World.step(edit self, edit rng: random.Rng) {
  orchestra = if rng.below(2) == 0 { copy @library.brno } else { copy @library.zlin }
  set = copy @shelves.keys()[rng.below(@shelves.size)]
  all_loans = @library.librarian.send(Server.loans.list())
  open = all_loans.filter(loan => loan.status.stage is :requested | :booked | :out)
  match rng.below(12) {
    0 => @next_day()
    1 => @keep(orchestra, set, if rng.below(3) == 0 { none } else { some(@in_days(rng.below(4))) })
    _ if open.size < 5 => @request(orchestra, edit rng)
    else => @move_along(open[rng.below(open.size)], set, edit rng)
  }
}

// Each orchestra is shown just the marks that are really there, with the dates that it was
// promised.
fn World.check_reports(self) {
  for orchestra in [@library.brno, @library.zlin] {
    shown = @client(orchestra).send(Server.marks.report()).surviving
    real = @shelves.map((set, parts) => (set, parts)).filter(entry => entry.1.pencil == orchestra)
    expect shown.map(own => (own.set, own.survival.kept_until))
      == real.map(entry => (entry.0, entry.1.promised))
  }
}

test "whatever people do, no promise about a set is broken" with scenarios {
  set_time_limit(3m)
  var rng = random.new(each(0..8))
  play(() => {
    library = open_library()
    shelves = Map.of(["A", "B"], label => (library.clean_set(label), Parts {}))
    var world = World { library, shelves }
    for _ in 0..300 {
      world.step(edit rng) catch refusal { expect refusal.kind is :invalid | :not_found }
      world.check_reports()
    }

    expect world.sent_count >= 5
  })
}
