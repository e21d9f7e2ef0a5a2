# Keep Our Pencil Marks

The portal of a music hire library in Prague. Orchestras pencil their bowings into the parts that they rent, so it tries to send each one the copies that it marked before, and shows the librarian whose marks a loan would erase.

- **An orchestra** requests a work, says how long to keep its marks, and sees as it types whether it would get its own set. It sees which of its marks survive, and is mailed when a booked loan is due to erase some, when a keep date is cut short, and whenever any are gone. If the library asks, it can let protected marks go for one loan.
- **A librarian** records sets and their marks, and takes each loan from request to return. For each request the app proposes the orchestra's own set, then a clean one, then the one whose protection ended longest ago. If no set is free, it proposes an orchestra to ask. A loan's page has a packing slip to print for its parcel. Print that before pressing Send, since the slip of a set that's out has no line on what was in the parts.

NOTES.md has the rules.

## Starting it

    ADMIN_EMAIL=you@example.com ADMIN_PASSWORD=… stet run --watch    # http://127.0.0.1:8081
    stet test
    stet prove

It needs Node 22.15 or later, and prints the mail that it would send. Sign in as the head librarian, add an orchestra, a work and a set, and invite someone at People. Anyone can also join by themselves, and then waits to be linked to an orchestra. Any head librarian can demote or disable another.

Start reading at src/diary.stet, which is one set's marks and bookings, and src/offers.stet, which ranks the sets. src/asking.stet and src/answers.stet put a question and answer it, and src/waivers.stet is what a yes does to a diary. src/slips.stet is the packing slip. src/forecast.stet says what "free" and "will carry" mean in their claims, src/reasons.stet claims that a refusal's reason is true, and src/proofs/ has only lemmas. src/rules.stet holds every change to the rules, src/ledger.stet saves a change with the mail that it owes, src/notices.stet sends that in order, and src/access.stet and src/masked.stet say who sees what. The screens are in site/src/.

## What's proved, and what's only tested

The proofs are about what the server saves and answers, in calls that succeed on this build. These gaps are common to the rules below:
- **The screens, the wording of mail and its delivery are only tested.** That includes giving a work's composer wherever it's named, and the order of each person's notices. Working out the day in Prague is only tested too.
- **The proofs trust the records.** A librarian can record even protected marks as lost, as entered by mistake, or as not there when the set came back. That ends their protection.
- **Nothing checks what a librarian types.** A note, a reply, a work's details, or a set's label or contents could name another orchestra.
- **Four rules are checked on every change, and aren't proved.** The loans that people see have the same dates and keep dates as their sets' bookings. Only a librarian sets someone else's name. People are only linked by someone above them. An orchestra makes at most 200 requests a day.

### Lending
| Rule | Proved | Only tested |
|-|-|-|
| A set isn't lent to another orchestra while its marks are protected | It's never sent to another orchestra then, or booked for a day on which another's marks are to be kept | That Send saves the marks' new keep date. That this date covers the booking's is proved |
| A set isn't with two orchestras at once | It's never sent before it has come back, and no two of its bookings share a day | |
| Nobody is booked in between an orchestra's marks and its next loan | No change does that, even for marks that it has yet to make. Marks are only recorded as cleaned if they aren't protected and no such loan is waiting | |
| A set doesn't go early over a request for its marks | It's never sent early if that would erase the marks of an orchestra that has a request waiting for the work, ending in the days between. The librarian is then given a reason, and this rule holds no other set back. Moving the loan's first day gets round this rule | That the reason names the orchestra and its request |
| The librarian sees whose marks a loan would erase | Each free set is listed with the marks that it will have on the loan's first day, if earlier bookings go ahead, and whose they are. A librarian's booking or sending is refused unless those are the marks that they saw. There's no such check on a change of dates, or on a booking that a yes makes | The warning that their orchestra is asking for the work too, and that a booking stops counting once it can't be sent |
| Own marks are proposed first, then a clean set, then the longest unprotected | Every set in stock is listed in that order, and if any is free for a request, the best is proposed. The end of a protection is never backdated. For any loan but the one that they were let go for, marks are ranked and listed by their old date, or by a later one that their own orchestra's loans bring | Ties, the offer of a set that the loan already has, and getting the proposal onto the desk |
| The reason why a set isn't free is true, and its advice frees the set | Each reason for refusing a booking or new dates matches a booking, a keep date or the state of that set. A loan's keep date is only blamed if the set is free without it, and any other reason is the one that the loan would get with none. If a request's keep date is blamed, the set is free with any that's before the booking that it ran into | Putting a reason into words, and which sets an orchestra reads about. That includes telling it only that its marks are due to be erased, if they'll be gone by its first day. The reasons for refusing a yes, a sending or a keep date for marks |
| What's allowed is accepted | The rules for one set accept every booking, change of dates, keep date, yes and sending that they should | That the rest of the server doesn't refuse one |

### Marks
| Rule | Proved | Only tested |
|-|-|-|
| Erased marks aren't shown as available | A set that's sent has its borrower's marks on record, and no others. An orchestra's list of its marks has just the sets that carry them, with their keep dates. A set is only offered as its own if nobody else will have had it since. Marks that go leave a record | The catalog's "Your marks", what an orchestra is told that it would get, and what the record says |
| An orchestra is warned when a loan is due to erase its marks | The server finds just the marks that a set's bookings will erase, and sending erases no others | That each change mails the new warnings, and that they say that the set may go sooner |
| Only an orchestra shortens its marks' protection | Nobody else can, once the marks are in the set. A librarian can shorten a booking's keep date | |
| A keep date isn't cut short unannounced | If one is shortened or removed, a notice with the old date goes to its orchestra. That leaves out a protection that had ended, and an orchestra's own change to a request | That each of its people gets the notice, and that nothing else sends one |

### Letting marks go
| Rule | Proved | Only tested |
|-|-|-|
| A librarian only asks about a set that a yes would free | The list has just the sets that would be free but for the keep date of their marks, with the soonest first. It leaves out a set with an open question, a no for this request, or marks that are let go already. It's empty if a set is free, the first day has passed or the request has an open question. Asking changes no loan or marks | Ties, and who is mailed and shown the question |
| Only an orchestra's own yes lets its marks go | Only librarians ask, and only that orchestra answers, while the question is open. A no is never undone. A yes ends the protection by the eve of the loan, books that request and ends the question. It changes no other loan, set or question | That a question ends when its request changes or its marks go |
| Marks that are let go are lost only to that loan | While they're in the set and the old keep date hasn't passed, it goes only to that loan or to their own orchestra. They aren't recorded as cleaned. If the loan falls through, the old date comes back unless they have a later one, and a notice goes to their orchestra | That they get no reminder |

### Who sees and changes what
| Rule | Proved | Only tested |
|-|-|-|
| Orchestras can't see who else has rented or marked a set | Only eight functions, listed in src/main.stet, can open a private record. The one for loans and orchestras opens only the caller's own, unless they're a librarian. The marks, offers and refusals that an orchestra gets for a set would be the same if any two others changed places. They do include dates. A question tells it nothing of the request but its first day | That whole replies and mail give nothing away, including the reply to a yes. Nothing checks what a reply's timing gives away |
| Orchestras can't lend sets, or change the records or another's loans | There are just two exceptions. A yes books the request that it was asked about, and canceling that loan gives the old keep date back. The server's own jobs can only release a booking whose last day has passed, which does that too | That such a booking is released |
| A packing slip matches the records | A loan has one just while its set is out or could be sent today. Its names, details and due date are those of the borrower, the work, the set and the loan. It gives the keep date that the marks have once they're sent, unless there's none or it has passed. Until the set is sent, it says whether the marks on record are the borrower's, another's or none, and when they were made | That only librarians open it, that opening it changes nothing, and that it fits A4. That test measures its height in Chromium, and doesn't print it |

The tests run the real page against the real server, with races, stale screens, lost replies and crashes. In src/random_days.tests, three orchestras and a librarian try every change to loans, marks and questions for some weeks. Each refusal, proposal, report, packing slip, warning, reminder and mail about a question or a keep date has to be what the plain model in src/shelves.tests says. In src/notices.tests, a relay defers, refuses or ignores one person's mail while the server restarts and crashes.

## Stet's parts
The page uses the starter's look, data_table, combobox, dialog, menus, toasts, tooltips and icons. The desk's trays, a loan's choice of sets and a keeper's questions aren't data tables, since each is a short list of decisions in an order that mustn't be changed. A packing slip is a list of headings on paper, with no rows to sort. The desk doesn't use tabs, so that nothing overdue is out of sight. There's no part for charts, so the calendar is drawn by hand.

## Putting it online
Stet's pages are experimental. Run `stet accept` after changing a saved type.

For a hosting service, run `stet release --verify --target x86_64-linux-gnu` and then `stet deploy docker`, which adds a Dockerfile and out/backup. Ship everything in out/, and give it these settings. `stet doc DEPLOY BACKUPS` has the rest.
- HOST=0.0.0.0 serves other machines, and PORT is 8080 by default. HOSTS lists the names that people call it by, separated by commas, such as notes.example.com or a router's nas.lan or nas.fritz.box. The server refuses any other, apart from an address or a local name such as localhost.
- STET_BEHIND_PROXY=https says that a proxy in front of it handles TLS. With no proxy, as on a local network, set it to `none`. Passwords and cookies then travel unencrypted.
- DATA is the folder that it saves in, which has to be on a disk that lasts. After the first start, set DATA_THERE=1, so that it won't start empty if that disk is missing. Back it up with `out/backup --from FOLDER --to NEW_FOLDER`, and never with cp.
- ADMIN_EMAIL and ADMIN_PASSWORD add a head librarian. Use an address that's yours, since its mail can reset the password. If none can sign in, a new address adds another.
- SMTP is the mail relay's HOST:PORT, and SMTP_LOGIN is user:password@HOST if it needs a login. MAIL_FROM is the sender's address, and SITE_URL is where a mail's links lead. Without them nobody can join or be invited. Notices to orchestras are dropped if none is set, and wait if one is missing or can't be read. A notice is given up if the relay hasn't taken it after three days, or at once if the relay refuses its address or its text for good. A relay that won't send for this server may answer in that way too. Only the log says that one was given up.
