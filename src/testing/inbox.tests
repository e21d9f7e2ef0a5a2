// Reading the mail that a scene has sent, and the notices that several tests expect.
import time { Date }
import server/scenarios { Checkpoint, checkpoint, wait }
import ../../share/dates

// No mail setting can be read from this.
pub const unreadable_setting = "not a setting"

// Waits for any earlier mail first.
pub fn from_now() -> Checkpoint {
  wait(1m)
  checkpoint()
}

pub data Received { subject: Text, body: Text }

pub fn Received.text(self) -> Text { @body.lines()[0] }
pub fn Received.link(self) -> Text { @body.lines()[2] }

// Waits for any mail that's on its way. The others here are built on this.
pub fn letters_to(name: Str, since: Checkpoint) -> List<Received> {
  wait(1m)
  since.outgoing_calls("MAIL {name}@example.com")
    .map(call => Received { subject: call.header("subject"), body: call.body })
}

// Just the text of each.
pub fn mail_to(name: Str, since: Checkpoint) -> List<Text> {
  letters_to(name, since).map(letter => letter.text())
}

// Both of Brno's people have to get the same, in the same order.
pub fn letters_to_brno(since: Checkpoint) -> List<Received> {
  to_ann = letters_to("ann", since)
  expect letters_to("bara", since) == to_ann
  to_ann
}

// Just the text of each, sorted.
pub fn brno_mail(since: Checkpoint) -> List<Text> {
  letters_to_brno(since).map(letter => letter.text()).sorted()
}

// ## Notices

pub fn warning(label: Str, day: Date) -> Text {
  "We've booked set {label} of Asrael (Suk) for another orchestra from {dates.day(day)}, when your marks won't be protected. They'll be erased when it's sent. The set may be sent sooner, unless the marks are protected."
}

pub fn reminder(label: Str, day: Date) -> Text {
  "Your marks in set {label} of Asrael (Suk) are protected until {dates.day(day)}. If you'll play it again, you can ask us to keep them longer."
}

pub fn reminder_without_advice(label: Str, day: Date) -> Text {
  "Your marks in set {label} of Asrael (Suk) are protected until {dates.day(day)}."
}

pub const has_ended = "We asked whether you'd let your marks in set A of Asrael (Suk) go. That question has ended, so there's no need to answer it."

pub fn date_returned(label: Str, day: Date) -> Text {
  "The loan that you let your marks go for no longer needs set {label} of Asrael (Suk), so their keep date is {dates.day(day)} again."
}
