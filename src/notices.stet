// Mail to an orchestra's people. It's queued in the change that causes it, and tried for three
// days. Each person's goes out in order, and waits for nobody else's.
//
// A Notice is what an orchestra is told. It makes three stops on its way to the relay:
// 1. `tell` makes a Letter of it for each of the orchestra's people, and adds those to the queue
//    `Letters`. That edits no table, so a change can send mail and still claim to have left the
//    rest of the State alone. Letters stay there while a mail setting is wrong, with no clock
//    running.
// 2. `line_up` makes each Letter a LinedUp, which starts its three days, and puts it at the end of
//    its person's line in `State.lines`. It takes a table to keep an order, since a queue's jobs
//    run in any order.
// 3. `start_next` moves the first in a line to the queue `Deliveries`, since it takes a queue to
//    try again. A person has one job there at most. Once `deliver` has sent it or given it up,
//    their next one starts.
import error
import json { Json }
import logging
import smtp
import tasks
import server/backend { Tx }
import server/jobs
import server/mail
import server/private_rows { Private }
import server/rules
import ./mail_settings { Mailer }
import ./state { State, database }

// The link leads to `loan`, to the overview for a question, or else to the orchestra's marks.
pub data Notice { subject: Text, text: Text, loan: Text? = none, is_question: Bool = false }
pub Notice is Json { is_saved = true }

pub data Letter { user: Text, orchestra: Text, notice: Notice }
pub Letter is Json { is_saved = true }

// A job's owner is its orchestra.
data Letters {}

Letters is jobs.Queue {
  name = "letters"
  Value = Letter
}

// `key` is the same at every try. The letter's three days run from `since`, even while it's waiting
// for its turn.
pub data LinedUp { letter: Letter, key: Text, since: Moment }
pub LinedUp is Json { is_saved = true }

const time_to_try = 72h

// A job's owner is its person.
data Deliveries {}

Deliveries is jobs.Queue {
  name = "deliveries"
  Value = LinedUp
}

pub fn tell(db: State, edit tx: Tx, orchestra: Str, notice: Notice) {
  for user in db.memberships.all().keys() {
    if db.memberships.get(user) == orchestra {
      Letters {}.add(edit tx, orchestra, Letter { user, orchestra, notice })
    }
  }
}

// Runs until the server stops. With no mail settings the letters are dropped, so that they don't
// all arrive, long out of date, on the day that mail is set up. If a setting is only wrong, they
// wait for a start that has it right.
pub fn deliver_all() {
  (mailer, site_url) = (mail_settings.mailer(), mail_settings.site_url()) catch _ {
    if mail_settings.has_no_settings() {
      run_queues(_ => {})
    }

    return
  }

  run_queues(job => deliver(mailer, site_url, job))
}

fn run_queues(send: concurrent fn(jobs.Job<LinedUp>) fails error.Error) {
  _ = tasks.all(
    () => Letters {}.run_calls(database, :exact, job => {
      database.change(rules.no_caller(), (db, tx) => line_up(edit db, edit tx, job.value.orchestra))
    }),
    // allow(mass-assignment): Only `start_next` adds these jobs, so no caller sets any field.
    () => Deliveries {}.run(database, :one_peer, send, (db, tx, done, _) => {
      start_next(edit db, edit tx, done.letter.user)
    }),
  )
}

// Whichever of an orchestra's jobs runs first moves all of its letters, with the oldest first.
fn line_up(edit db: State, edit tx: Tx, orchestra: Str) {
  var found = List<jobs.Job<Letter>>()
  while Letters {}.first_for(tx, orchestra) is some(job) {
    Letters {}.cancel(edit tx, job)
    found.push(job)
  }

  for job in found.sorted_by(job => job.added_at) {
    user = job.value.user
    waiting = LinedUp {
      letter: job.value,
      key: job.idempotency_key,
      since: start_of_tries(job, tx.now),
    }

    db.lines.insert((user, tx.new_id()), Private(orchestra, waiting))
    if Deliveries {}.count_for(tx, user) == 0 { start_next(edit db, edit tx, user) }
  }
}

// A letter's three days start now, unless it was left by an older build. That one sent letters
// straight from `Letters`, and may have been trying this one ever since it was added.
fn start_of_tries(job: jobs.Job<Letter>, now: Moment) -> Moment {
  if job.earlier_tries > 0 { job.added_at } else { now }
}

// This opens the first letter in a person's line, and all that comes of it is mail to them.
pub fn start_next(edit db: State, edit tx: Tx, user: Str) {
  key = db.lines.all().under(user).limit(1).keys().first() else return
  stored = db.lines.get(key) else never
  Deliveries {}.add(edit tx, user, stored.read(private_rows.read_as(stored.owner)) else never)
  db.lines.remove(key)
}

// The reader may have left the orchestra since this was queued.
fn deliver(mailer: Mailer, site_url: Href, job: jobs.Job<LinedUp>) {
  Letter { user, orchestra, notice } = job.value.letter
  member = database.members().get(user) else return
  if member.disabled or database.state().memberships.get(user) != orchestra { return }

  address = smtp.Address.parse_international(member.name)
    else return give_up(user, error.other("bad address"))
  link: Href = match notice.loan {
    some(id) => "{site_url}/loans/{id}"
    none if notice.is_question => "{site_url}/"
    none => "{site_url}/marks"
  }

  message = smtp.Mail {
    sender: smtp.Mailbox { name: "Keep Our Pencil Marks", address: mailer.sender },
    to: [smtp.Mailbox { name: "", address }],
    subject: notice.subject.lines().join(" "),  // A title may have a line break.
    text: "{notice.text}\n\n{link}\n",
  }

  with mail.Transport = mailer.relay {
    verdict = mail.try_send(job.value.key, message)
    if verdict is :give_up(refusal, _) { return give_up(user, refusal) }
    jobs.require_sent(verdict) catch failure {
      if not job.is_last_try and Clock.now() - job.value.since < time_to_try { fail failure }
      give_up(user, failure)
    }
  }
}

// The job then ends like any other. If the queue gave it up, nothing would start the next.
fn give_up(user: Str, reason: error.Error) {
  logging.error("gave up a notice to member {user}: {reason}")
}
