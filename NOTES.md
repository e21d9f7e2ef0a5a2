# Notes

README.md explains the terms, and has the limits that a librarian has to know. src/rules.stet says
where each numbered rule is checked.

## Rules that always hold
1. A set is never lent to another orchestra while its marks are protected.
2. A set is never with two orchestras at once, or booked twice for the same day.
3. Erased marks are never shown as available.
4. An orchestra can't see who else has rented or marked a set, on a screen, in mail or on a packing
   slip.
5. The app proposes an orchestra's own marked set first, then a clean one, and then the one whose
   protection ended longest ago.
6. Once an orchestra is booked to get its own marks back, nobody else is booked in before it. No
   change of dates puts anyone in between either, and that goes for marks it has yet to make too.
7. Only an orchestra's own people can shorten the protection of marks that are in a set.
8. Marks never vanish without a record that their orchestra can read.
9. Sending a set early never erases marks whose orchestra is waiting to borrow that work in the days
   between. That's a request whose last day is today or later, and is before the loan's first day.
10. No keep date of marks or of a booking is shortened or removed by a change of dates without its
    orchestra being told. Nor is a request's by a librarian, even if it has passed. All of the
    orchestra's people are mailed the work, both dates and who did it, which is the library or one
    person's address, in both the subject and the text. The text also gives any set, and never calls
    the marks unprotected. There's no such mail for marks whose protection had already ended, or for
    a loan that's canceled.
11. Marks that are let go are lost only to the loan that was asked about. No other that would erase
    them, even the same borrower's, can be booked, moved or sent to start on or before their old keep
    date, and for such a loan they're ranked and shown by that date. If the loan that was asked about
    is canceled, is moved to another set or lapses, and the marks are still there, the keeper is
    mailed and the old date comes back at once, unless they have a later one.
12. Only the keeper, the orchestra whose marks are asked about, can answer a question. Its yes, and
    the return of its old keep date, are the only ways for an orchestra to change another's loan or
    marks.
13. Opening or printing a packing slip changes nothing and mails nobody.
14. A slip's dates are the ones on record, and one that's left open follows any change to them.
15. What anyone reads about why a set isn't free is true, and following its advice frees the set.
16. Nobody's notice overtakes an earlier one to them, through outages, deferrals and restarts. One
    that's waiting holds up no other person's, or any mail for joining or passwords. One that's given
    up holds up none.

Who may see and do what:
- **A visitor** can only join or sign in.
- **A newcomer** sees nothing until a librarian has linked them to an orchestra.
- **An orchestra's people** see the catalog, and their orchestra's loans and marks. They request
  works, cancel loans that haven't been sent, say how long to keep their marks, and answer the
  library's questions about those.
- **A librarian** sees everything. Only librarians keep the catalog, the sets and the orchestras,
  link people to orchestras, ask for marks to be let go, open packing slips, and book, send and take
  back sets. They can't link themselves, and only a head librarian can link another librarian.
  They're trusted not to act as an orchestra from a second address.
- **A head librarian** is a librarian who also gives out roles.
- **The job that releases lapsed bookings** opens each such loan and its set's diary, and changes
  nothing else, apart from giving back a keep date that was shortened for that loan.
- **The job that sends notices** opens each one that's waiting in a person's line, and only mails it to
  them.

## Other rules that a user would notice

### The records
- No two orchestras have the same name, and no two sets of a work have the same label.
- Only a set with no marks and no bookings can be withdrawn.
- Every screen, dialog and notice that names a work gives its composer too, as in "Asrael (Suk)". A
  notice does so in both its subject and its text. Send's confirmation also gives any edition.

### Loans
- Days are Prague's, and a loan includes its first and last days. No date may be more than five years
  ahead.
- An orchestra's 200 requests a day include any that it cancels. A librarian can record more.
- A request whose first day has passed is booked from today. Its keep date is agreed when it's booked,
  and a request or a booking without one says "No keep date".
- Of an orchestra's own sets, the one that it marked last is proposed. Other ties go to the set that
  was recorded first. The librarian may choose any other free set.
- Once a loan is booked, its orchestra can change only its keep date. A librarian can change any of
  its dates until it's sent, and after that only its last day. If rule 6 refuses new dates, they can
  move the loan to another set, or cancel it and book it again.
- A set's bookings are sent in order. One can go early if the set is free, and then starts that day.
- A booking that's still unsent after its last day lapses. It gives up its set, keeps no marks, and is
  a request again.
- An overdue set can't be booked until it's back, or its loan is extended.
- The desk sets apart the bookings that start more than 30 days off, and doesn't count them as "To
  send".

### Marks
- From the day that a set is sent, it counts as carrying its borrower's marks. Borrowing it again never
  shortens their protection.
- Protection counts as ending on the keep date or the day that the set came back, whichever is later.
  If it's given up, the keep date becomes the day before.
- An orchestra is shown dates, but never names: the day on which its own marks are due to be erased,
  why its own set isn't free, and on a slip the month of the marks that were rubbed out. By trying
  dates it could tell that a set is being held for another, and until when, even after its own yes.
- If a booking that starts before the first day that an orchestra asks for is due to erase its marks,
  that's all that the form and the request's page say about getting that set, whether or not it's free.
- Wherever an orchestra is told the day on which its marks are due to be erased, it's also told that
  the set may be sent sooner unless the marks are protected.
- "Marks at risk" and a reminder only advise a later keep date if the set isn't booked for another.

### Notices
- An orchestra's people are mailed when a librarian changes one of its loans, when a booking lapses,
  and when its marks are gone.
- They're warned as soon as a booked loan is due to erase their marks, even ones that they have yet
  to make, and again if that loan's first day changes. They aren't mailed that the set is going early,
  or that a danger has passed.
- They're reminded once of each keep date, on the first morning in the 30 days before it when the marks
  are in the set and their own loan isn't its next.
- A notice's three days of tries include any time behind an earlier one, but it's always tried at least
  once. They don't start while a mail setting is wrong.

### Questions
- The desk proposes asking about the set with the soonest keep date, and then the one that was recorded
  first. It says whose marks they are, and whether that orchestra has a request waiting for the work.
  Beside a request, it shows the last question about each set, if that's open, refused or unanswered.
- The keeper's people are mailed the question and see it on their overview: the work, the set, the
  loan's first day and the last day to answer, which is 14 days on, or that first day if it's sooner.
  The borrower sees only that the library is trying to free a set, and by when it will know.
- A question ends if a librarian withdraws it, the marks go, or the request is booked, declined,
  canceled or given other dates, even just another keep date. The keeper is mailed that it has ended,
  but not why.
- The first answer counts. A no stands for that set and request, even if the request's dates change.
  After a silence the librarian can ask again. Nobody is mailed about either.
- A yes shortens the keep date to the day before the loan's first day, unless it's earlier already.
  The old date in rule 11 is the one at that moment. Both orchestras are mailed as for any booking.
- If the set wouldn't be free even so, a yes is refused and the question stays open. The reason gives
  away no more of the request than its first day.
- While marks are let go, the keeper sees what it agreed to and the old date, and a slip gives the
  shortened one. The calendar shows the set as held through the old date, on the days that no loan or
  protection covers. The keep date can't be changed, though a loan of the keeper's own still brings
  its keep date when it's sent.

### Packing slips
- A slip prints with no menus or buttons. It gives the orchestra's name and address, the work's
  composer, title and edition, the set's label and contents, and the day that it's due back. A blank
  address, edition or contents is left out, with its heading.
- If the marks will have no keep date, or it has passed, the slip says that they aren't protected.
- It says that the borrower's own marks were left in, or that another orchestra's were rubbed out, and
  gives the month in which they were made.
