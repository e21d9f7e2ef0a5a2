import server/scenarios { checkpoint, kill, start, wait }
import ./main { play }
import ./testing/days { on }
import ./testing/fixture { open_library }
import ./testing/inbox { from_now, mail_to, reminder, reminder_without_advice }
import ./testing/steps { book_set, cancel_loan, request, send_loan }

test "a reminder is due 30 days ahead, or as soon after that as it can be sent" {
  expect is_ending(on("03-31"), on(each("03-01", "03-10", "03-31")))
  expect not is_ending(on("03-31"), on(each("02-28", "04-01")))
}

test "an orchestra is reminded once, even if the server was down on the day" with scenarios {
  play(() => {
    (library, since) = (open_library(), checkpoint())
    _ = library.marked_set("A", library.brno, keep: "04-03")
    wait(48h)
    expect mail_to("ann", since).is_empty()
    kill()
    wait(72h)
    start([])
    wait(72h)
    expect mail_to("ann", since) == [
      "Your marks in set A of Asrael (Suk) are protected until 3 Apr 2027. If you'll play it again, you can ask us to keep them longer.",
    ]
    expect mail_to("bo", since).is_empty()
  })
}

test "there's no reminder about marks that are held for their orchestra's next loan"
    with scenarios {
  play(() => {
    library = open_library()
    set = library.marked_set("A", library.brno, keep: "04-01")
    book_set(library, request(library, library.ann, "06-01", "06-10"), set)
    wait(1m)
    since = checkpoint()
    wait(72h)
    expect mail_to("ann", since).is_empty()
  })
}

test "an orchestra is reminded once the loan that held its marks is canceled" with scenarios {
  play(() => {
    (library, since) = (open_library(), checkpoint())
    id = request(library, library.ann, "06-01", "06-10")
    book_set(library, id, library.marked_set("A", library.brno, keep: "04-01"))
    wait(72h)
    cancel_loan(library.ann, id)
    wait(72h)
    expect mail_to("ann", since).count(line => line == reminder("A", on("04-01"))) == 1
  })
}

test "a reminder only advises a later keep date if the set isn't booked for another orchestra"
    with scenarios {
  play(() => {
    library = open_library()
    set = library.marked_set("A", library.brno, keep: "04-15")
    is_booked = each(true, false)
    if is_booked {
      book_set(library, request(library, library.bo, "06-01", "06-10"), set)
    }

    since = from_now()
    wait(24h * 16)
    expect mail_to("ann", since)
      == if is_booked {
        ["Your marks in set A of Asrael (Suk) are protected until 15 Apr 2027."]
      } else {
        [reminder("A", on("04-15"))]
      }
  })
}

test "an orchestra that has the set itself is still advised to keep its marks longer"
    with scenarios {
  play(() => {
    library = open_library()
    id = request(library, library.ann, "03-01", "03-10", keep: "03-20")
    book_set(library, id, library.clean_set("A"))
    send_loan(library, id)
    since = from_now()
    wait(24h)
    expect mail_to("ann", since) == [reminder("A", on("03-20"))]
  })
}

test "a reminder that gave no advice isn't repeated once the other booking goes" with scenarios {
  play(() => {
    library = open_library()
    id = request(library, library.bo, "06-01", "06-10")
    book_set(library, id, library.marked_set("A", library.brno, keep: "03-20"))
    since = from_now()
    wait(24h)
    cancel_loan(library.bo, id)
    wait(48h)
    expect mail_to("ann", since) == [reminder_without_advice("A", on("03-20"))]
  })
}
