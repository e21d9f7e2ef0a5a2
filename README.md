# Keep Our Pencil Marks

The portal of a music hire library in Prague. Orchestras pencil their bowings into the parts that they rent, so it tries to send each one the copies that it marked before, and shows the librarian whose marks a loan would erase.

- **An orchestra** requests a work, says how long to keep its marks, and sees as it types whether it would get its own set. It sees which of its marks survive, and is mailed when a booked loan is due to erase some, when a keep date is cut short, and whenever any are gone. If the library asks, it can let protected marks go for one loan.
- **A librarian** records sets and their marks, and takes each loan from request to return. For each request the app proposes the orchestra's own set, then a clean one, then the one whose protection ended longest ago. If no set is free, it proposes an orchestra to ask. A loan's page has a packing slip to print for its parcel. Print that before pressing Send, since the slip of a set that's out has no line on what was in the parts.

NOTES.md has the rules.

## Starting it

    ADMIN_EMAIL=you@example.com ADMIN_PASSWORD=… stet run --watch    # http://127.0.0.1:8081
    stet test
    stet prove

It needs Node 22.15 or later, and prints the mail that it would send. Sign in as the head librarian, add an orchestra, a work and a set, and invite someone at People. Anyone can also join by themselves, and then waits to be linked to an orchestra. Any head librarian can demote or disable another.

Start reading at src/diary.stet, which is one set's marks and bookings, and src/offers.stet, which ranks the sets. src/asking.stet and src/answers.stet put a question and answer it, and src/waivers.stet is what a yes does to a diary. src/slips.stet is the packing slip. src/forecast.stet says what "free" and "will carry" mean in their claims, and src/proofs/ has only lemmas. src/rules.stet holds every change to the rules, src/ledger.stet saves a change with the mail that it owes, and src/access.stet and src/masked.stet say who sees what. The screens are in site/src/.

## What's proved, and what's only tested

| Rule | Proved | Only tested |
|-|-|-|
| A set isn't lent to another orchestra while its marks are protected | No mutation sends a set to another orchestra while the marks that it's recorded as carrying are protected. No booking falls on a day when another's marks are to be kept. A booking's keep date protects its marks once it's sent | Working out the day in Prague |
| A set isn't with two orchestras at once | No mutation sends a set that hasn't come back. No two of its bookings share a day | That the loans which people see match those bookings, which is also checked on every change |
| Nobody is booked in between an orchestra's marks and its next loan | For every mutation, whether the marks are in the set or are to be made in an earlier loan. Marks are only recorded as cleaned if they aren't protected and no loan is waiting for them | |
| A set doesn't go early over a request for its marks | No mutation sends a set that erases an orchestra's marks while it has a request waiting for that work, whose last day is today or later and is before the loan's first day. A parcel gives a reason whenever that stops a set, and no other set that its diary lets go is held back | That the reason names the orchestra and its request |
| Erased marks aren't shown as available | A set that's sent is recorded as carrying its borrower's marks, and no others. An orchestra's report lists just the sets that are recorded as having its marks, with their keep dates, and a set is only offered as theirs if no other orchestra is booked first. Marks that go leave a record | The catalog, an orchestra's outlook, and what that record says |
| The librarian sees whose marks a loan would erase | Each free choice has the marks that the set will carry on the loan's first day if every earlier booking goes ahead, with their orchestra's name and keep date. A set is only booked if that's what the librarian saw. Sending one loan doesn't change what a later one is to find. A parcel names any other orchestra's marks that are in the set now, and a set is only sent if the librarian saw them | That their orchestra is said to be asking too, and that a booking stops counting once it can't be sent |
| The order of proposals | Every set of the work that's in stock is listed: own, clean, and then by when their protection ended, with those that aren't free last. A set that the loan doesn't have yet is offered just when it's free, and if any is free for a request, the best is proposed. No mutation backdates the end of a protection | Ties, the offer of a set that the loan already has, and getting the proposal onto the desk |
| An orchestra is warned when a loan is due to erase its marks | A diary finds just the marks that its bookings will erase, and sending erases no others | That each change mails the new ones, and that mail and screens say that the set may go sooner |
| A keep date isn't cut short unannounced | Whenever a diary or a loan is saved with a keep date shortened or removed, its orchestra is sent a notice that gives the old date. That leaves out a protection that had ended, an orchestra's own change to a request, and a loan that's sent, whose date passes to its marks. Outside src/state.stet there's no other way to change either, apart from releasing a lapsed booking and booking a request on a yes, which leave a loan's dates alone | The rest of what the notice says, that each of the orchestra's people gets one, and that nothing else sends one. That a booking's keep date is its loan's, which is also checked on every change |
| Marks that are let go are lost only to that loan | No other loan, apart from their orchestra's own, is booked to start on or before the old keep date, and no mutation sends the set to one until that has passed. They aren't recorded as cleaned. Their keep date changes only when their orchestra's own loan is sent, or when the booking goes. Then the old date is back, unless they have a later one, and their orchestra is sent a notice that gives it. That leaves out marks that a librarian records as lost or as not there | That they get no reminder, and what their orchestra is shown |
| Only the keeper's yes lets marks go | For every mutation, and only while its question is open. A yes shortens the keep date to the eve of the loan unless it's earlier, books that request and ends the question, and changes no other loan, set or question. Only librarians ask, only the keeper says no, and a no is never undone | The mail about the booking, and that a question ends, with mail, when its request changes or its marks go |
| Which sets can be asked about | A waiting request's list has just the sets that would be free but for the keep date of their marks, with the soonest date first. It's empty if a set is free, the first day has passed or the request has an open question. It leaves out a set that has an open question, a no for this request, or marks that are let go already. Only a listed set is asked about, and asking changes no loan or diary | Ties, the mail that asks, and what the desk and each orchestra are shown |
| A packing slip is true, and names no other orchestra | A loan has one just while it's out, or while its diary lets it go today and no request holds it back. The server takes its words only from the records of the borrower, the work and the set, and its due date from the loan. It gives the keep date that the marks have once they're sent, unless there's none or it has passed. Until the set is out, it says truly whether the parts are clean, have the borrower's marks or have another's, and when those were made | That only librarians open it, that opening it changes nothing, its wording, and that it fits A4. That test measures its height in Chromium, and doesn't print it |
| Orchestras can't see who else has rented or marked a set | Only seven listed functions can open a private row, apart from the indexes of loans, which name no work or set. The one for loans and orchestras opens only the caller's own, unless they're a librarian. The one for a set gives an orchestra the same marks, offers and refusals if any two others change places, and the same day by which a set may be freed. The questions that it shows are the keeper's own, and hold nothing of a request but its first day | That whole replies and mail give nothing away, and that the function which books a request on a yes gives none of it to the keeper. Tests compare them in two worlds, through a season in which two other orchestras change places, and through a question from either side |
| Only an orchestra shortens its marks' protection | For every mutation, while the marks are recorded as being in the set. That leaves out a booking's keep date, and marks that a librarian records as lost or as not there | |
| Orchestras can't lend sets, or change the records or another's loans | For every mutation, except that a keeper's yes books the request that it was asked about, and that a borrower who cancels gives back a keep date that was shortened for it. A job can't either, except to release a booking whose last day has passed, which gives such a date back too | That such a booking is released |
| What's allowed is accepted | A diary accepts a booking, new dates, a keep date, a yes or a sending whenever the rules allow it | That the mutations and queries around it don't refuse |

The proofs cover calls that return, and the changes that this build makes. Three rules are checked on every change, and aren't proved: only a librarian sets someone else's name, people are only linked by someone above them, and an orchestra makes at most 200 requests a day. Nothing checks what a librarian types in a note, a reply, or a set's label or contents, though those forms warn them. Nor does anything check what the timing of a reply gives away.

Nothing about the page or the delivery of mail is proved. Scenes test them, along with races, stale screens, lost replies and crashes. In src/random_days.tests, three orchestras and a librarian try every change to loans, marks and questions for some weeks, and each refusal, proposal, report, packing slip, warning, reminder and mail about a question or a keep date has to be what the plain model in src/shelves.tests says.

## Stet's parts
The page uses the starter's look, data_table, combobox, dialog, menus, toasts, tooltips and icons. The desk's trays, a loan's choice of sets and a keeper's questions aren't data tables, since each is a short list of decisions in an order that mustn't be changed. A packing slip is a list of headings on paper, with no rows to sort. The desk doesn't use tabs, so that nothing overdue is out of sight. There's no part for charts, so the calendar is drawn by hand.

## Putting it online
Stet's pages are experimental. Run `stet accept` after changing a saved type.

For a hosting service, run `stet release --verify --target x86_64-linux-gnu` and then `stet deploy docker`, which adds a Dockerfile and out/backup. Ship everything in out/, and give it these settings. `stet doc DEPLOY BACKUPS` has the rest.
- HOST=0.0.0.0 serves other machines, and PORT is 8080 by default. HOSTS lists the names that people call it by, separated by commas, such as notes.example.com or a router's nas.lan or nas.fritz.box. The server refuses any other, apart from an address or a local name such as localhost.
- STET_BEHIND_PROXY=https says that a proxy in front of it handles TLS. With no proxy, as on a local network, set it to `none`. Passwords and cookies then travel unencrypted.
- DATA is the folder that it saves in, which has to be on a disk that lasts. After the first start, set DATA_THERE=1, so that it won't start empty if that disk is missing. Back it up with `out/backup --from FOLDER --to NEW_FOLDER`, and never with cp.
- ADMIN_EMAIL and ADMIN_PASSWORD add a head librarian. Use an address that's yours, since its mail can reset the password. If none can sign in, a new address adds another.
- SMTP is the mail relay's HOST:PORT, and SMTP_LOGIN is user:password@HOST if it needs a login. MAIL_FROM is the sender's address, and SITE_URL is where a mail's links lead. Without them nobody can join or be invited. Notices to orchestras are dropped if none is set, and wait if one is wrong. A notice that the relay hasn't taken after three days is given up, and that's logged.
