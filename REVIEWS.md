# Reviews

## 9 January 2027, at fe33fdf
I read the server and the page, and tried them in scenes, and as a built server with Chromium and a
mail relay on this machine. That found the three bugs below. I saw no set lent over protected marks
or to two orchestras, and the app gave no orchestra another's name.

These went well: a visitor and another orchestra calling the server directly; eight bookings racing
for one set; a kill and a restart; inviting an address twice, or joining with an invited one; control
characters in a mailed title; half-typed dates; a reload in the middle of a return; and a slip that's
printed in dark mode just after booking, opened offline, or left open past midnight. With 6,600 sets
and 6,000 open loans, the desk's query took 0.3 s and the page 4 s. A set's 260th booking took 60 ms.

### Bugs, worst first
Each starts from `open_library()` on 1 March 2027. Ann works for Brno, and all dates are in 2027.

**1. An orchestra is told that its marks are protected, when they're due to be erased.**
- Input: Set A has Brno's marks, with no keep date. It's booked for Zlín for 1–10 April, with a keep
  date of 31 December. Ann types 1–10 May into the work's request form.
- Right: She reads that Brno's marks are due to be erased before then, as she does if Zlín's loan has
  no keep date. SPEC.md says that each orchestra sees whether its marks survive.
- Seen: "Your marks are in set A. The marks in the set are protected until 31 Dec 2027." That date is
  for marks that Zlín has yet to make. Brno's card on the same page says "Due to be erased". Once she
  has sent the request, its page says the same, even if a clean set is proposed.

**2. An orchestra is told that dropping its keep date would free a set, and it doesn't.**
- Input: The only set, A, has Zlín's marks, with no keep date, and is booked for Zlín for
  1–10 September. Ann asks for 1–10 May, with a keep date of 31 December.
- Right: No set is free, and there's no such advice. Rule 6 in NOTES.md keeps A for Zlín, whatever
  Brno's keep date is.
- Seen: The form and her request's outlook say "Set A is free with an earlier keep date, or none."
  With a keep date of 10 May, or none, there's still no set, and now no reason. So she has taken the
  protection off her request for nothing. The librarian is misled too, by "The set is booked from
  1 Sep 2027, so marks can't be kept that long."

**3. Marks that were let go for one loan are proposed for erasing by another, ahead of older ones.**
- Input: Set A has Brno's marks, protected until 31 July, and set B has Linz's, until 15 June. Zlín
  requests 1–10 June, the librarian asks about A, and Ann says yes. The librarian then moves Zlín's
  loan to 1–10 December. A fourth orchestra requests 1–10 September.
- Right: B is proposed, since its protection ended longest ago. Rule 11 in NOTES.md says that against
  any loan but Zlín's, Brno's marks keep their old date.
- Seen: A is proposed, with "Erases the marks of Brno Philharmonic" and "Unprotected after 31 May
  2027". The calendar below it shows A as held through 31 July. Cancel Zlín's loan, and B comes first.

### For the owner to decide
These look deliberate, or are gaps that README.md or NOTES.md names. I tried each, and each could
hurt someone.
1. **An orchestra can hold a set for five years by itself.** Once its ten-day loan was booked, Zlín
   moved its keep date to March 2032. No librarian was mailed. Brno was then refused the set, and a
   booking's keep date can't be asked about. Should a much later date need the library's consent?
2. **A change of dates gets round rule 9.** Zlín's June loan couldn't go early, because of Brno's
   request for April. With its first day moved to today it went, and erased Brno's marks. The
   librarian is still warned that Brno is waiting. Should that be refused too?
3. **A change of dates can doom marks before the librarian has seen whose.** Zlín's April loan of a
   clean set was moved past Brno's June one. That was saved at once, and Brno was mailed that its
   marks will be erased. Should the librarian confirm that first, as for a booking?
4. **A slip says "We've rubbed them out" while the marks can still be renewed.** It has to be printed
   before Send to have that line. After I'd opened one, Brno renewed its marks, and the set couldn't
   go. A librarian who packs by the slip would have rubbed out marks that are on record as protected.
5. **A set's contents go on the slip as they were typed.** "Score, winds (bowed by Brno Philharmonic)"
   was on Zlín's slip. Contents that were entered before there were slips need reading through.
6. **One librarian can free a protected set,** by recording its marks as a mistake. It was sent to
   Zlín the same day, and Brno was only told afterwards. Should that take a head librarian?
7. **The calendar doesn't show the days that rule 6 holds.** A has Brno's unprotected marks, and is
   booked for Brno in December. It looks free until then, but no other orchestra can have it.
