// Mail to an orchestra's people. It's queued in the change that causes it, and tried for three
// days.
import error
import json { Json }
import smtp
import server/backend { Tx }
import server/jobs
import server/mail
import ./mail_settings { Mailer }
import ./state { State, database }

// The link leads to `loan`, to the overview for a question, or else to the orchestra's marks.
pub data Notice { subject: Text, text: Text, loan: Text? = none, is_question: Bool = false }
pub Notice is Json { is_saved = true }

data Letter { user: Text, orchestra: Text, notice: Notice }
Letter is Json { is_saved = true }

data Letters {}

Letters is jobs.Queue {
  name = "letters"
  Value = Letter
}

pub fn tell(db: State, edit tx: Tx, orchestra: Str, notice: Notice) {
  for user in db.memberships.all().keys() {
    if db.memberships.get(user) == orchestra {
      Letters {}.add(edit tx, orchestra, Letter { user, orchestra, notice })
    }
  }
}

// Runs until the server stops. With no mail settings the letters are dropped, so that they don't
// all arrive, long out of date, on the day that mail is set up. If a setting is only wrong, they
// wait for a start that has it right.
pub fn deliver_all() {
  (mailer, site_url) = (mail_settings.mailer(), mail_settings.site_url()) catch _ {
    if mail_settings.has_no_settings() {
      Letters {}.run_calls(database, :one_peer, _ => {})
    }

    return
  }

  Letters {}.run_calls(database, :one_peer, job => deliver(mailer, site_url, job))
}

// The reader may have left the orchestra since this was queued.
fn deliver(mailer: Mailer, site_url: Href, job: jobs.Job<Letter>) {
  Letter { user, orchestra, notice } = job.value
  member = database.members().get(user) else return
  if member.disabled or database.state().memberships.get(user) != orchestra { return }

  address =
    smtp.Address.parse_international(member.name) else fail jobs.give_up(error.other("bad address"))
  link: Href = match notice.loan {
    some(id) => "{site_url}/loans/{id}"
    none if notice.is_question => "{site_url}/"
    none => "{site_url}/marks"
  }

  message = smtp.Mail {
    sender: smtp.Mailbox { name: "Keep Our Pencil Marks", address: mailer.sender },
    to: [smtp.Mailbox { name: "", address }],
    subject: notice.subject.lines().join(" "),  // A title may have a line break.
    text: "{notice.text}\n\n{link}\n",
  }

  with mail.Transport = mailer.relay {
    jobs.require_sent(mail.try_send(job.idempotency_key, message))
  }
}
