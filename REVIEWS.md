# Reviews

## 9 January 2027, at fe33fdf
I read the server and the page, and tried them in scenes, and as a built server with Chromium and a
mail relay on this machine. That found the three bugs below. I saw no set lent over protected marks
or to two orchestras, and the app gave no orchestra another's name.

These went well: a visitor and another orchestra calling the server directly; eight bookings racing
for one set; a kill and a restart; inviting an address twice, or joining with an invited one; control
characters in a mailed title; half-typed dates; a reload in the middle of a return; and a slip that's
printed in dark mode just after booking, opened offline, or left open past midnight. With 6,600 sets
and 6,000 open loans, the desk's query took 0.3 s and the page 4 s. A set's 260th booking took 60 ms.

### Bugs, worst first
Each starts from `open_library()` on 1 March 2027. Ann works for Brno, and all dates are in 2027.

**1. An orchestra is told that its marks are protected, when they're due to be erased.**
- Input: Set A has Brno's marks, with no keep date. It's booked for Zlín for 1–10 April, with a keep
  date of 31 December. Ann types 1–10 May into the work's request form.
- Right: She reads that Brno's marks are due to be erased before then, as she does if Zlín's loan has
  no keep date. SPEC.md says that each orchestra sees whether its marks survive.
- Seen: "Your marks are in set A. The marks in the set are protected until 31 Dec 2027." That date is
  for marks that Zlín has yet to make. Brno's card on the same page says "Due to be erased". Once she
  has sent the request, its page says the same, even if a clean set is proposed.

**2. An orchestra is told that dropping its keep date would free a set, and it doesn't.**
- Input: The only set, A, has Zlín's marks, with no keep date, and is booked for Zlín for
  1–10 September. Ann asks for 1–10 May, with a keep date of 31 December.
- Right: No set is free, and there's no such advice. Rule 6 in NOTES.md keeps A for Zlín, whatever
  Brno's keep date is.
- Seen: The form and her request's outlook say "Set A is free with an earlier keep date, or none."
  With a keep date of 10 May, or none, there's still no set, and now no reason. So she has taken the
  protection off her request for nothing. The librarian is misled too, by "The set is booked from
  1 Sep 2027, so marks can't be kept that long."

**3. Marks that were let go for one loan are proposed for erasing by another, ahead of older ones.**
- Input: Set A has Brno's marks, protected until 31 July, and set B has Linz's, until 15 June. Zlín
  requests 1–10 June, the librarian asks about A, and Ann says yes. The librarian then moves Zlín's
  loan to 1–10 December. A fourth orchestra requests 1–10 September.
- Right: B is proposed, since its protection ended longest ago. Rule 11 in NOTES.md says that against
  any loan but Zlín's, Brno's marks keep their old date.
- Seen: A is proposed, with "Erases the marks of Brno Philharmonic" and "Unprotected after 31 May
  2027". The calendar below it shows A as held through 31 July. Cancel Zlín's loan, and B comes first.

### For the owner to decide
These look deliberate, or are gaps that README.md or NOTES.md names. I tried each, and each could
hurt someone.
1. **An orchestra can hold a set for five years by itself.** Once its ten-day loan was booked, Zlín
   moved its keep date to March 2032. No librarian was mailed. Brno was then refused the set, and a
   booking's keep date can't be asked about. Should a much later date need the library's consent?
2. **A change of dates gets round rule 9.** Zlín's June loan couldn't go early, because of Brno's
   request for April. With its first day moved to today it went, and erased Brno's marks. The
   librarian is still warned that Brno is waiting. Should that be refused too?
3. **A change of dates can doom marks before the librarian has seen whose.** Zlín's April loan of a
   clean set was moved past Brno's June one. That was saved at once, and Brno was mailed that its
   marks will be erased. Should the librarian confirm that first, as for a booking?
4. **A slip says "We've rubbed them out" while the marks can still be renewed.** It has to be printed
   before Send to have that line. After I'd opened one, Brno renewed its marks, and the set couldn't
   go. A librarian who packs by the slip would have rubbed out marks that are on record as protected.
5. **A set's contents go on the slip as they were typed.** "Score, winds (bowed by Brno Philharmonic)"
   was on Zlín's slip. Contents that were entered before there were slips need reading through.
6. **One librarian can free a protected set,** by recording its marks as a mistake. It was sent to
   Zlín the same day, and Brno was only told afterwards. Should that take a head librarian?
7. **The calendar doesn't show the days that rule 6 holds.** A has Brno's unprotected marks, and is
   booked for Brno in December. It looks free until then, but no other orchestra can have it.

## 9 January 2027, a second review, at cd42934
The code hasn't changed since the review above, so its three bugs are still open. I read it all, and
then tried what that review didn't: a mail relay that fails, saved data, accounts that change, and the
same thing entered twice. I used a built server with Chromium and a relay on this machine, and two
scenes. That found two bugs, both in mail. I saw no new fault in which set is lent, or when.

These went well: opening data that deab42f saved, and then a question, a yes and a slip; a log cut
short, and a second server on the same folder, which both refuse to start; one full mailbox among good
ones; unlinking or disabling someone whose page is open; two orchestras sharing a browser; a double
click on Book or on No; a two-digit year; an orchestra's name that's typed but not picked; and searching
the loans. An overview with 300 open loans still showed a new question at once. With 15,000 works and
30,000 closed loans, the catalog, the loans and an orchestra's marks each opened in under a second.

### Bugs, worst first
Ann works for Brno, and the work has one set, A.

**1. After a short mail outage, an orchestra's newest mail promises a keep date that's been removed.**
- Input: A is clean, and Ann requests 1–10 June 2027 with a keep date of 1 March 2028. The relay goes
  down, and the librarian books A. Ninety seconds later the relay is back, and the librarian removes the
  keep date.
- Right: The last that Ann reads is that there's no keep date, or she can tell which mail is out of
  date. Rule 10 in NOTES.md is there so that she doesn't count on a protection that she's lost.
- Seen: She gets "The library has removed your keep date" at once. Half a minute later she gets "We've
  booked set A of Asrael for you, for 1–10 Jun 2027. Your marks are to be kept until 1 Mar 2028." That
  one has the later Date header too, so it reads as if the date had been put back.
- Also: The relay defers the booking's mail once, with 451, and the librarian cancels a minute later.
  Ann gets "We've canceled your loan", and four minutes after that, "We've booked set A".

**2. With a wrong relay, a warning that marks will be erased can be dropped at the first try.**
- Input: SMTP names a relay that won't send for this server, and answers each recipient with "550 relay
  not permitted". A has Brno's unprotected marks, and is booked for Zlín. Four seconds later the server
  is restarted, with a relay that takes mail.
- Right: Ann gets her warning, and Zlín the mail about its booking. README.md says that notices wait if
  a mail setting is wrong, and are given up after three days.
- Seen: The log says "gave up … after 1 tries" of both, and neither had come eight minutes later. No
  screen tells the librarian. If the relay's words are "554 5.7.1 Relay access denied", both do arrive.

### For the owner to decide
I tried each of these. None breaks a written rule, but each could hurt someone.
1. **The desk and the mail name a work by its title alone.** Brno has protected marks in set A of
   Beethoven's Symphony No. 5, and unprotected ones in set A of Mahler's. For a loan of the Mahler, the
   desk says "Symphony No. 5", "Set A" and "rub out the marks of Brno Philharmonic", which fits either
   box. Brno is then mailed that it has no marks "in set A of Symphony No. 5". Should both give the
   composer, as the loan's page does?
2. **A yes gives marks up even once there's no need.** While Brno was being asked about A, the librarian
   recorded set B, with Zlín's own marks. The desk proposed B, but the question stayed open. Ann's yes
   booked A, so Brno is to lose its marks and Zlín won't get its own. Should a free set end the question?
3. **An orchestra with two loans can be given two clean sets.** Brno was booked on clean set B for
   September, and then requested April. The desk proposed clean set A, so its April marks won't be in
   the September parcel. The desk says nothing of that. Should the set that it's already booked on win?
4. **Marks can be cleaned out while their orchestra is requesting them.** Brno's request said that it
   would get its own set. Recording those unprotected marks as cleaned was accepted, and that dialog
   doesn't mention a request, as booking and sending do. Should it?
5. **An invitation that's never accepted still gets the orchestra's mail.** A mistyped address was
   warned about Brno's marks 20 days later, when its link had expired. Should mail wait for acceptance?
6. **An orchestra with nobody in the portal can be asked.** No mail went out, and the desk said "Asked
   Linz Opera about set A. Open until 23 Jan 2027." Zlín waits for an answer that can't come. Should the
   desk say that there's nobody to ask?
7. **A request that's made twice looks like two loans.** Once the first had the clean set, the desk
   proposed erasing Brno's marks for the second, with the same orchestra, work and days. Should it point
   that out? A work can be entered twice too, and can't be removed or merged.
8. **Someone who becomes a librarian goes on getting their orchestra's mail.** Ann was mailed a question
   that a librarian can't answer, and the link in mail about marks opens an error for her. People no longer
   shows her orchestra, or offers to unlink her. Should a new role end the link?
