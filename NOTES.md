# Notes

## Open questions
None.

## Rules that always hold
1. A set is never lent to another orchestra while its marks are protected.
2. A set is never with two orchestras at once, or booked twice for the same day.
3. Erased marks are never shown as available.
4. An orchestra can't see who else has rented or marked a set, on a screen, in mail or on a packing
   slip.
5. The app proposes an orchestra's own marked set first, then a clean one, and then the one whose
   protection ended longest ago.
6. Once an orchestra is booked to get its own marks back, nobody else is booked in before it. No
   change of dates puts anyone in between either, and that goes for marks it has yet to make too.
7. Only an orchestra's own people can shorten the protection of marks that are in a set.
8. Marks never vanish without a record that their orchestra can read.
9. Sending a set early never erases marks whose orchestra is waiting to borrow that work in the days
   between. That's a request whose last day is today or later, and is before the loan's first day.
10. No keep date of marks or of a booking is shortened or removed by a change of dates without its
    orchestra being told.
11. Marks that are let go are lost only to the loan that was asked about. Against any other they count
    by their old date, and if that loan falls through they're protected as before.
12. Only the keeper, the orchestra whose marks are asked about, can answer a question. Its yes, and
    the return of its old keep date, are the only ways for an orchestra to change another's loan or
    marks.
13. Opening or printing a packing slip changes nothing and mails nobody.
14. A slip's dates are the ones on record when it's opened.
15. What anyone reads about why a set isn't free is true, and following its advice frees the set.
16. Nobody's notice overtakes an earlier one to them.

Who may see and do what:
- **A visitor** can only join or sign in.
- **A newcomer** sees nothing until a librarian has linked them to an orchestra.
- **An orchestra's people** see the catalog, and their orchestra's loans and marks. They request
  works, cancel loans that haven't been sent, say how long to keep their marks, and answer the
  library's questions about those.
- **A librarian** sees everything. Only librarians keep the catalog, the sets and the orchestras,
  link people to orchestras, ask for marks to be let go, open packing slips, and book, send and take
  back sets. They can't link themselves, and only a head librarian can link another librarian.
  They're trusted not to act as an orchestra from a second address.
- **A head librarian** is a librarian who also gives out roles.
- **The job that releases lapsed bookings** opens each such loan and its set's diary, and changes
  nothing else, apart from giving back a keep date that was shortened for that loan.
- **The job that sends notices** opens each one that's waiting in a person's line, and only mails it to
  them.

## Other rules that a user would notice
- Days are Prague's. A loan includes its first and last days, and marks are protected through the
  whole of their last day.
- No date may be more than five years ahead.
- An orchestra may make 200 requests a day, counting any that it cancels. A librarian can record more.
- A request holds no set. A booking does, from its first day until its keep date.
- A booking that's still unsent after its last day gives up its set, keeps no marks, and is a request
  again.
- A request's keep date is agreed when it's booked. A later one needs nobody's consent, and can be
  renewed for ever, unless the set is already booked for someone else.
- A set is judged by the marks that it will carry when the loan starts, after any earlier bookings.
- Protection counts as ending on the keep date or the day that the set came back, whichever is later.
  If it's given up, the keep date becomes the day before.
- Of an orchestra's own sets, the one that it marked last is proposed. Other ties go to the set
  that was recorded first. The librarian may choose any other free set.
- Marks are erased when the set is sent to another orchestra, and not when that's booked. Both times,
  the librarian reads whose they are, and whether that orchestra has a request waiting for the work.
- A librarian can record that even protected marks were lost by accident, or were entered by mistake.
  That frees the set.
- From the day that a set is sent, it counts as carrying its borrower's marks. If it comes back with
  none, their protection ends.
- Once a loan is booked, its orchestra can change only its keep date. A librarian can change any of
  its dates until it's sent, within rule 6, and after that only its last day.
- A loan that's to get its own marks can't be postponed past another orchestra's. The librarian can
  move it to another set, or cancel it and book it again.
- Borrowing a set again never shortens the protection that its marks already have.
- A set can be sent early if it's free, and the loan then starts that day. Its bookings are sent in
  order. If rule 9 holds it back, the librarian reads whose request has to be answered first. That
  rule doesn't limit a change of dates.
- An overdue set can't be booked until it's back, or its loan is extended.
- A request whose first day has passed is booked from today.
- Only a set with no marks and no bookings can be withdrawn.
- An orchestra is shown dates, but never names: the day on which its own marks are due to be erased,
  why its own set isn't free, and on a slip the month of the marks that were rubbed out. By trying
  dates it could tell that a set is being held for another.
- A loan's keep date is only blamed where the set would be free without it. Otherwise an orchestra and
  a librarian both read what they would if the loan had none. That goes for a change of dates too.
- If a booking that starts before the first day that an orchestra asks for is due to erase its marks,
  that's all that the form and the request's page say about getting that set, whether or not it's free.
- An orchestra's people are mailed when a librarian changes one of its loans, when a booking lapses,
  and when its marks are gone.
- Each person's notices reach the relay in the order in which things happened, through outages,
  deferrals and restarts. One that's waiting holds up nobody else's, and one that's given up holds up
  none. Mail for joining and passwords doesn't wait for them.
- A notice's three days include any time behind an earlier one, but it's always tried at least once.
  They don't start while a mail setting is wrong.
- If a librarian shortens or removes the keep date of a request or a booking, even one that has
  passed, that mail says so in its subject and its text, with both dates. It never calls marks
  unprotected, since another keep date may cover them.
- If one of an orchestra's people shortens or removes the keep date of its marks or of a booking, all
  of them are mailed the work, the set, both dates and that person's address. There's no such mail
  for a later date, one that had passed, their own change to a request, or a loan that they cancel.
- They're warned as soon as a booked loan is due to erase their marks, even ones that they have yet
  to make, and again if that loan's first day changes. There's no warning before unprotected marks
  are cleaned out, or that a set is going early, and no mail when a danger passes.
- Wherever they're told the day on which their marks are due to be erased, they're also told that the
  set may be sent sooner unless the marks are protected.
- They're also reminded once of each keep date, on the first morning in the 30 days before it when
  the marks are in the set and their own loan isn't its next.
- "Marks at risk" and the reminder only advise a later keep date for marks whose set isn't booked for
  another. If that booking goes, the reminder isn't sent again.
- A request or a booking without a keep date says "No keep date".
- The desk sets apart the bookings that start more than 30 days off, and doesn't count them as "To
  send".
- Every screen and dialog that names a work gives its composer too, and so do the subject and the text
  of every notice, as in "Asrael (Suk)". Send's confirmation also gives the edition, unless it's blank.
- No two orchestras have the same name, and no two sets of a work have the same label.

### Asking for marks to be let go
- If no set is free for a request whose first day hasn't passed, a librarian can ask about any set
  that would be free but for the keep date of the marks now in it, and never about a booking's.
- The desk proposes the soonest keep date, and then the set that was recorded first. It says whose
  marks they are, and whether that orchestra has a request waiting for the work.
- A request has one open question at most, and so has a set. After a no, that set can't be asked about
  again for that request, even if its dates change.
- The keeper's people are mailed the question and see it on their overview: the work, the set, the
  loan's first day and the last day to answer, which is 14 days on, or that first day if it's sooner.
- The borrower sees only that the library is trying to free a set, and by when it will know.
- An open question holds no set and changes no protection. It ends if a librarian withdraws it, the
  marks go, or the request is booked, declined, canceled or given other dates, even just another keep
  date. The keeper is mailed that it has ended, but not why.
- The first answer counts. Silence changes nothing, and the librarian can then ask again. Nobody is
  mailed about a no or a silence.
- Beside a waiting request, the desk shows the last question about each set, if that's open, refused
  or unanswered.
- A yes shortens the keep date to the day before the loan's first day, unless it's earlier already,
  and books the set. Both orchestras get the usual mail. The old date is the one at that moment.
- After a yes, the loan is a booking like any other, so by trying dates the keeper can read until when
  its set is booked, though never for whom.
- If the set wouldn't be free even so, the yes is refused and the question stays open. The reason
  gives away no more of the request than its first day.
- From a yes until the marks go or that loan falls through:
  - No loan but that one and the keeper's own can be booked, moved or sent to start on or before the
    old date. That goes for the borrower's other loans too.
  - For any other loan that would erase them, the marks are ranked and shown by the old date.
  - The calendar shows the set as held through the old date, on the days that no loan or protection
    covers.
  - The marks can't be cleaned out, and the set can't be asked about.
  - The keeper sees what it agreed to, and the old date. The keep date gets no reminder and can't be
    changed, though a loan of the keeper's own still brings its keep date when it's sent.
- If that booking is canceled, is moved to another set or lapses, the old date comes back at once,
  unless the marks have gone or have a later one, and the keeper is mailed.

### Packing slips
- A loan has a slip while its set could be sent today, and while it's out, even overdue. A set that
  rule 9 holds back has none.
- It prints on one A4 page, with no menus or buttons. It gives the orchestra's name and address, the
  work's composer, title and edition, the set's label and contents, and the day that it's due back. A
  blank address, edition or contents is left out, with its heading.
- It gives the keep date that the orchestra's marks have once the set is sent. If there's none, or it
  has passed, it says that they aren't protected. For marks that are let go, that's the shortened date.
- Until the set is sent, it says that the parts are clean, that they have the orchestra's own marks,
  left in, or that they had another orchestra's, rubbed out. It gives the month of any marks, and never
  another orchestra's name.
- A slip that's left open follows any change to the records.
