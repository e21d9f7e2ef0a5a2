# Keep Our Pencil Marks

This is the web portal of a music hire library in Prague. Orchestras rent printed parts from the library, and spend many hours penciling their bowings and other instructions into them. So the portal tries to send each orchestra the copies that it marked before, and shows the librarian whose marks a loan would erase.

## How it works

A **set** is one box of parts for a work. It's either clean, or it has one orchestra's **marks**. An orchestra can give its marks a **keep date**. They're **protected** through that day, which means that no other orchestra is lent the set.

A **loan** starts as an orchestra's **request** for a work on certain days, which holds no set. A librarian **books** a set for it, which holds that set from the loan's first day until its last day or its keep date. The librarian later sends the set and takes it back. All of this is done from the **desk**, which is a librarian's first screen.

For each request, the portal proposes the orchestra's own set, then a clean one, and then the one whose protection ended longest ago. Another orchestra's marks are erased when the set is sent, and not when it's booked. If no set is free, a librarian can put a **question** to an orchestra whose protected marks are in the way. That orchestra is the **keeper**. If it says yes, its marks are **let go** for that one loan.

Each orchestra sees which of its marks survive, and never who else has had a set. The portal mails its people a **notice** when something happens to its loans or its marks. NOTES.md has the rules in detail.

## Trying it

You need Stet, and Node 22.15 or later. Run this in the project's folder. It starts with an empty library, saves in the folder data/, and prints each mail instead of sending it.

    ADMIN_EMAIL=you@example.com ADMIN_PASSWORD=try-it-at-home stet run

Open http://127.0.0.1:8080, and sign in with that address and password. You're now the head librarian. The days below are in 2028, so if that year has begun, use next year instead.

1. **Stock the library.** At Orchestras, press "Add an orchestra" and save Brno Philharmonic, and then Zlín Sinfonia. At Catalog, press "Add a work", and save the composer Suk and the title Asrael. On its page, press "Add a set" and save the label A, and then B.
2. **Invite Ann.** At People, press "Invite someone". Enter Ann and ann@example.com, choose Brno Philharmonic, and press "Invite". The terminal prints a link. Open it in a private window, so that you stay signed in as the librarian. Set a password there, and sign in as Ann.
3. **As Ann, request the work.** Open Asrael in the Catalog. Enter 1 March 2028 as the first day and 10 March as the last, and keep the marks until 30 April 2028. The form says "We'd propose a clean set." Press "Send the request".
4. **As the librarian, lend it.** At the Desk, press "Book set A", and then Asrael to open the loan. Press "Packing slip", print it, and go back to the loan. Press "Send", and then "Send it". Since the set is going early, the loan starts today.
5. **Take it back, marked.** Press "Take back", choose "The marks of Brno Philharmonic", and press "Record the return". At Our marks, Ann now sees set A, with "Kept until 30 Apr 2028."
6. **As Ann, request it again,** for 1–10 April 2028. The form now says "We'd propose set A, with your own marks." Send the request. The librarian's desk says "Their own marks", and offers to book set A.
7. **As the librarian, see what another loan would erase.** Open Asrael in the Catalog, and press "Record a loan". Choose Zlín Sinfonia and 1–10 June 2028, and press "Find a set". The clean set B is proposed. Beside set A you read "Erases the marks of Brno Philharmonic", "Unprotected after 30 Apr 2028" and "They have a request waiting for this work too".

## What a librarian has to know

**Print the packing slip before you press Send, and rub marks out only afterwards.** The slip goes in the parcel, and once the set is out it no longer says what was in the parts. It says "We've rubbed them out" in advance, so don't pack by it. Until you've confirmed Send, the marks' orchestra can protect them again for the days before the loan, and the set then can't go early.

### Marks
- You can record even protected marks as lost by accident, as entered by mistake, or as not there when the set came back. That ends their protection at once. Nobody else has to agree, and the orchestra is only told afterwards.
- When you record unprotected marks as rubbed out, you aren't told whether their orchestra has a request waiting for them, and it gets no warning beforehand. So look at the desk first.
- An orchestra can move the keep date of its marks or its booking up to five years ahead, and renew it for ever, unless the set is already booked for someone else. That needs nobody's consent, and you aren't mailed. You can shorten a booking's keep date, but you can't put a question about one.

### Loans
- New dates for a booked loan are saved at once, without showing you whose marks it will then erase. That orchestra is mailed a warning.
- A set isn't sent early if that would erase the marks of an orchestra that has a request waiting for the days between. Moving the loan's first day gets round that, though you're still told that they're waiting.
- Once an orchestra is booked to get its own marks back, no other can have the set before it. The calendar on a work's page still shows those days as free.
- If an orchestra is booked on a clean set and then requests earlier days, it may be proposed a different clean set. Its marks then won't be in the second parcel, unless you choose the same set yourself.
- A request that's made twice looks like two loans, and the second may be proposed a set with someone's marks. A work can be entered twice too, and can't be removed or merged.
- With thousands of open loans, the desk takes some seconds to appear.

### Questions
- A question stays open even if another set becomes free, and a yes then still books the keeper's set. So withdraw the question, or book the free set.
- You can ask an orchestra that has nobody in the portal. No mail goes out, and the desk doesn't say so.

### People and mail
- Nothing checks what you type. Orchestras read a loan's note and your reply, a work's details, and a set's label and contents, so don't name another orchestra in those. Contents are printed on the slip, so read through any that were entered before there were slips.
- Anyone can join by themselves, and then waits for you to link them to an orchestra at People. Any head librarian can demote or disable another.
- Someone who is invited to an orchestra gets its notices even if they never accept. So withdraw an invitation that went to a wrong address.
- Someone who becomes a librarian goes on getting their orchestra's notices, and People no longer offers to unlink them. So unlink them before you change their role.
- No screen tells you that a notice couldn't be delivered. "Putting it online" says when that happens.

## What's proved, and what's only tested

Stet's prover shows that what's called proved here holds for every input. A test only tries some inputs. `stet prove` runs the proofs, and `stet test` runs the tests.

The proofs are about what the server saves and answers, in calls that succeed on this build. They trust what librarians record and type. The screens, the wording of mail, its delivery and its order are only tested, and so is working out which day it is in Prague.

Four rules aren't proved, but the server checks them on every change. The loans that people see have the same dates and keep dates as their sets' bookings. Only a librarian sets someone else's name. People are only linked by someone above them. An orchestra makes at most 200 requests a day.

### Lending
**A set isn't lent to another orchestra while its marks are protected.** It's proved that the set is never sent to another orchestra then, or booked for a day on which another's marks are to be kept. It's also proved that sending gives the new marks a keep date that's no earlier than the booking's. That Send then saves this date is only tested.

**A set isn't with two orchestras at once.** It's proved that a set is never sent before it has come back, and that no two of its bookings share a day.

**Nobody is booked in between an orchestra's marks and its next loan.** This is proved of every change, even for marks that the orchestra has yet to make. It's also proved that marks are only recorded as rubbed out if they aren't protected and no such loan is waiting.

**A set doesn't go early over a request for its marks.** It's proved that a set is never sent early if that would erase the marks of an orchestra whose waiting request for the work ends in the days between. The librarian is then given a reason, and this rule holds no other set back. That the reason names the orchestra and its request is only tested.

**The librarian sees whose marks a loan would erase.** It's proved that each free set is listed with the marks that it will have on the loan's first day, if earlier bookings go ahead, and with whose they are. It's also proved that a librarian's booking or sending is refused unless those are the marks that they saw. There's no such check on a change of dates, or on a booking that a yes makes. The warning that the marks' orchestra is requesting the work too is only tested, and so is leaving out a booking that can no longer be sent.

**An orchestra's own set is proposed first, then a clean one, and then the one that has been unprotected longest.** It's proved that every set in stock is listed in that order, and that the best is proposed if any is free for a request. The end of a protection is never backdated. For any loan but the one that they were let go for, marks are ranked and listed by their old keep date, or by a later one that their own orchestra's loans bring. Ties, what's said of the set that a loan already has, and getting the proposal onto the desk are only tested.

**The reason why a set isn't free is true, and following its advice frees the set.** It's proved that each reason for refusing a booking or new dates matches a booking, a keep date or the state of that set. A loan's keep date is only blamed if the set is free without it, and any other reason is the one that the loan would get with no keep date. If a request's keep date is blamed, the set is free with any that's before the booking that it ran into. Putting a reason into words is only tested, and so is choosing which sets and reasons an orchestra reads about. The reasons for refusing a yes, a sending or a keep date for marks are only tested too.

**What's allowed is accepted.** It's proved that the rules for one set accept every booking, change of dates, keep date, yes and sending that they should. That the rest of the server doesn't refuse one is only tested.

### Marks
**Erased marks aren't shown as available.** It's proved that a set that's sent has its borrower's marks on record, and no others, and that marks that go leave a record. An orchestra's list of its marks has just the sets that carry them, with their keep dates. A set is only offered as its own if nobody else will have had it since. The catalog's "Your marks" badge, what an orchestra is told that it would get, and what the record says are only tested.

**An orchestra is warned when a loan is due to erase its marks.** It's proved that the server finds just the marks that a set's bookings will erase, and that sending erases no others. That each change mails the new warnings, and that they say that the set may go sooner, is only tested.

**Only an orchestra shortens the protection of its marks.** It's proved that nobody else can, once the marks are in the set.

**A keep date isn't cut short unannounced.** It's proved that if one is shortened or removed, a notice with the old date is queued for its orchestra. That leaves out a protection that had already ended, and an orchestra's own change to a request. That each of its people gets the notice, and that nothing else sends one, is only tested.

### Letting marks go
**A librarian only asks about a set that a yes would free.** It's proved that the sets to ask about are just those that would be free but for the keep date of their marks, with the soonest date first. That leaves out a set that has an open question, has had a no for this request, or has marks that are let go already. There are none if a set is free, if the request's first day has passed, or if it has an open question. Asking changes no loan or marks. Ties, and who is mailed and shown the question, are only tested.

**Only an orchestra's own yes lets its marks go.** It's proved that only librarians ask, that only the keeper answers, while the question is open, and that a no is never undone. A yes ends the protection by the day before the loan, books that request and ends the question. It changes no other loan, set or question. That a question ends when its request changes or its marks go is only tested.

**Marks that are let go are lost only to that loan.** It's proved that while they're in the set and their old keep date hasn't passed, the set goes only to that loan or to their own orchestra. They can't be recorded as rubbed out. If the loan falls through, the old date comes back unless they have a later one, and a notice is queued for their orchestra. That they get no reminder of their keep date meanwhile is only tested.

### Who sees and changes what
**Orchestras can't see who else has rented or marked a set.** The saved records that name an orchestra's loans, marks and questions are private, and the compiler checks that only eight functions, listed in src/main.stet, can open one. It's proved that the one for loans and orchestras opens only the caller's own, unless they're a librarian. It's also proved that the marks, offers and refusals that an orchestra gets for a set would be the same if any two other orchestras changed places, though they do include dates. A question tells its keeper nothing of the request but its first day. That whole replies and mail give nothing away, including the reply to a yes, is only tested. Nothing checks what a reply's timing gives away.

**Orchestras can't lend sets, or change the library's records or another's loans.** This is proved, with just two exceptions. A yes books the request that it was asked about, and canceling that loan gives the keeper its old keep date back. The server's own jobs can only release a booking whose last day has passed, which gives that date back too. That such a booking does get released is only tested.

**A packing slip matches the records.** It's proved that a loan has a slip just while its set is out or could be sent today. Its names, details and due date are those of the borrower, the work, the set and the loan. It gives the keep date that the marks have once they're sent, unless there's none or it has passed. Until the set is sent, it says whether the marks on record are the borrower's, another's or none, and when they were made. That only librarians open it, that opening it changes nothing, and that it fits on A4 are only tested. That last test measures its height in Chromium, and doesn't print it.

### The tests
The tests run the real page against the real server, with races, stale screens, lost replies and crashes. In src/random_days.tests, three orchestras and a librarian try every change to loans, marks and questions for some weeks. What they're refused, shown and mailed has to be what a separate, plain model of the library says, which is in src/shelves.tests. In src/notices.tests, a mail relay defers, refuses or ignores one person's mail while the server restarts and crashes. src/walkthrough.tests follows the example above.

## Finding your way in the code

The server is in src/, and the screens are in site/src/. `stet run --watch` rebuilds both as you edit. AGENTS.md says what to keep to when you change them.

- Start with diary.stet. A **diary** holds one set's marks and bookings, and says whether a loan fits. offers.stet ranks the sets, and waivers.stet is what a yes does to a diary.
- requests.stet, lending.stet and dispatch.stet take a loan from its request to its return, and slips.stet is its packing slip. asking.stet and answers.stet put a question and answer it.
- state.stet is what's saved. rules.stet holds every change to the rules, and says where each numbered rule of NOTES.md is checked.
- ledger.stet saves a change, owed_mail.stet decides which notices it owes, news.stet words them, and notices.stet delivers them.
- access.stet and masked.stet say who sees what.
- The server runs nothing in forecast.stet, reasons.stet, mask_secrecy.stet, state_specs.stet or src/proofs/. They have only claims, lemmas and the definitions that those use.
- Each file's tests are beside it, and the helpers that they share are in src/testing/.

## Stet's parts
The page uses the look of Stet's starter project, and its ready-made data_table, combobox, dialog, menus, toasts, tooltips and icons. The desk's trays, a loan's choice of sets and a keeper's questions aren't data tables, since each is a short list of decisions in an order that mustn't be changed. A packing slip is a list of headings on paper, with no rows to sort. The desk doesn't use tabs, so that nothing overdue is out of sight. There's no part for charts, so the calendar is drawn by hand.

## Putting it online
Stet's pages are experimental. Run `stet accept` after changing a saved type.

For a hosting service, run `stet release --verify --target x86_64-linux-gnu` and then `stet deploy docker`, which adds a Dockerfile and out/backup. Ship everything in out/, and give it these settings. `stet doc DEPLOY BACKUPS` has the rest.
- HOST=0.0.0.0 serves other machines, and PORT is 8080 by default. HOSTS lists the names that people call it by, separated by commas, such as notes.example.com or a router's nas.lan or nas.fritz.box. The server refuses any other, apart from an address or a local name such as localhost.
- STET_BEHIND_PROXY=https says that a proxy in front of it handles TLS. With no proxy, as on a local network, set it to `none`. Passwords and cookies then travel unencrypted.
- DATA is the folder that it saves in, which has to be on a disk that lasts. After the first start, set DATA_THERE=1, so that it won't start empty if that disk is missing. Back it up with `out/backup --from FOLDER --to NEW_FOLDER`, and never with cp.
- ADMIN_EMAIL and ADMIN_PASSWORD add a head librarian. Use an address that's yours, since its mail can reset the password. If none can sign in, a new address adds another.
- SMTP is the mail relay's HOST:PORT, and SMTP_LOGIN is user:password@HOST if it needs a login. MAIL_FROM is the sender's address, and SITE_URL is where a mail's links lead. Without them nobody can join or be invited. Notices to orchestras are dropped if none is set, and wait if one is missing or can't be read. A notice is given up if the relay hasn't taken it after three days, or at once if the relay refuses its address or its text for good. A relay that won't send for this server may answer in that way too, as with "550 relay not permitted". Only the log says that one was given up.
