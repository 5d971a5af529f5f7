# Party Room Holiday Draw

A condominium's lottery for its party room on popular holidays. The manager assigns residents to apartments and opens a draw for each holiday. Each apartment that enters gets one chance, plus another for every past loss, and last year's winner comes last. Closing entries draws a complete order, which everyone can step through. A date that's given up passes down that order, and is a win only if it comes before the holiday's eve. Several holidays can be drawn together as a season, in which apartments rank their wishes and each wins one date at most. A drawn date that nobody has is free for a neighbor to take, which is neither a win nor a loss. Residents get the news by email, and a logbook shows who did what.

    ADMIN_EMAIL=you@example.com ADMIN_PASSWORD=a-long-password stet run --watch

Open http://127.0.0.1:8081, sign in with those as the manager, and follow the steps on the first screen. Neighbors create their own accounts, or are invited. `stet run` prints the mail that it would send, including their codes. It needs Node 22.15 or later.

[NOTES.md](NOTES.md) has the rules, and how the brief's open questions were answered.

## How a draw can be checked
Opening a draw picks a secret seed, and shows its SHA-256 fingerprint. Closing it shows the seed. At step N, the ticket is the first 12 hex digits of the SHA-256 of `SEED:N`, modulo the number of tickets left, plus 1. Last year's winners' tickets are left out until no others remain. Each browser works the order out again, and says whether it agrees. So the same entries and weights always give the same order, even after a crash or from a backup.

A season's page also checks the sharing. To do that by hand, check each date's order as above, and take everyone's wishes from that page. Leave out any date that lapsed.
1. Take any apartment that has no date and has wishes left. It asks for the best one that it hasn't asked for yet.
2. If nobody has that date, the apartment keeps it for now. Otherwise the date stays with whichever of the two is earlier in its order, and the other has no date.
3. Repeat until every apartment has a date or has run out of wishes. It makes no difference who goes first.

That's who had each date at the closing. The browser's check stops there: it doesn't work out who was passed over when a date was given up later, or who took a free one, which the logbook lets you follow.

The app can't protect against everything:
- Whoever can read the server's disk can see a seed early, so the manager shouldn't be the one who runs the server.
- A manager decides who lives where, so could move in an accomplice or add an apartment that doesn't exist. Every resident can see that in the logbook and the list of apartments.
- Someone who moves in after an apartment was entered waits a week to withdraw it or give up its date. The app can't know who really lives where, so the wait doesn't stop someone who was assigned before the entry, or who stays a week.
- They also wait to add a wish to a season in which the apartment already had one, but other entering has no wait, and nor has taking a free date. So someone who has just moved in can enter it in a single draw, or in a season where it has no wishes. That can give it a win that its residents never asked for, and so put it last next year.
- From its planned day on, a manager chooses the moment that a draw closes. A draw that an earlier release opened with no planned day can be closed at any time. The logbook shows when each was closed.
- A manager can let a draw lapse by never closing it, say if they dislike its entrants. Nobody then wins or loses it, and the results list it as never drawn.
- Each person's news is sent in order, so an email that can't be sent holds up their later ones. It's dropped three days after it was written, and only the server's log says so. After a longer outage, someone may never hear that a draw has opened.
- A backup from before a closing brings that draw back open, with a seed that everyone has seen.
- Any manager can demote or disable any other.

## What's proved, and what's tested
The proofs are about the server, and what the page shows is only tested. They take Stet's store and accounts on trust. Times go by the server's clock, and a day is proved to begin at 03:00 UTC, which is midnight in Brasília.

### Proved for every change to the saved data
These also hold for code that's written later (src/state.stet).

**Draws**
- A draw that has been made is never rerun, changed or removed, and nor are its entries.
- A saved order is the one that the lottery gives for that draw's entries, their weights and its sealed seed.
- A draw's seed and fingerprint never change, and always match. An earlier release's data is checked for that at the first start.
- A draw can only be opened for a holiday's next date, so last year's has gone by. If two holidays fall on the date, last year's of both have.
- No draw is closed before its planned day. A new draw has one, and it's never removed.
- A new draw is planned for at least four days after today, and so is one that's brought forward. A planned day can't be set in the past, or after the holiday.
- Once its holiday is over, a draw can't be entered, withdrawn from, edited, removed or closed.
- A draw that has entries can't be removed.
- An apartment can't have two entries in a draw, nor a date two draws, since those are their tables' keys.

**Who may act**
- Only a manager can change the apartments, say who lives where, or open and close a draw.
- Only someone who lives in an apartment can enter it, withdraw it, rank its wishes, take a date for it or give up its date.
- Someone who moved in after an apartment entered for a date, or last took it, can't withdraw that entry or give up that date until a week (168 hours) after moving in. Being assigned to where they already live isn't a move.
- Someone who moved in after any of an apartment's wishes was entered waits as long to add another to that season, or to reorder them.

**Giving up and taking**
- A date can only be given up until the deadline in NOTES.md, and never comes back to an apartment that had won it or been passed it.
- It then passes to the next apartment in the order, or in a season to the next that has no win there. A date that had been taken is free again instead.
- A date that's passed down on the holiday's eve or later costs the next apartment no chance, and doesn't make it come last next year.
- An apartment that gives up on the holiday itself keeps its chances, and its win if it had one.
- A date can only be taken if it has been drawn, nobody has it and its holiday hasn't ended.
- Two apartments never have the same date at once.
- Taking a date, or giving a taken one up, changes no order, win, loss or chance, nor who comes last (src/takings.stet).
- An apartment that has taken a date can't be removed.

**Seasons**
- No date joins a season after it opens, or leaves it before the closing. Its dates that are still to come are edited or removed together.
- One closing draws every date that's still to come and has entries, and none is drawn at any other time. The wishes, orders and sharing never change afterward.
- At the closing, no apartment gets two dates, or a date that it didn't wish for. None misses a date that it ranked above what it got, unless that date went to one that's earlier in its order.
- Passing a date down never gives an apartment a second win in the season. It can still have a second date, if it took that one or was passed it on the eve or later.

**The logbook**
- No line is changed or removed.
- When someone who has an apartment gets a new name, a line gives both names.
- A new name passes the check in src/names.stet. Which characters that refuses is only tested. It allows invisible ones that don't set direction, such as the non-joiner that Persian needs.

### Proved of the lottery
See share/lottery.stet, share/sharing.stet, src/standing.stet and src/history.stet.
- Each apartment that entered gets exactly one place, and no other gets any. Last year's winners come after all the rest.
- An entrant holds one ticket, and another for each loss. Each place goes to the holder of the ticket that the step's number picks.
- Losses and last year's winners are worked out from all the saved draws, as NOTES.md says. Those are the winners of every holiday that falls on the date, whatever name either draw was opened under.
- A season is one loss at most. An apartment has that loss exactly when it was in one of the orders, had no date at the closing and has no win in the season.

It's only tested that a step's number and a fingerprint are the SHA-256 described above, that every ticket is equally likely, and that tickets are numbered in the apartments' order. More than one sharing can meet the rule for seasons, and it's only tested that the app picks the one that the steps by hand give.

### Proved of a seed
See src/schedule.stet, src/results.stet and src/secrecy.stet.
- Each seed is 128 fresh bits of the system's randomness, and nothing else. That those can't be predicted is taken on trust.
- An open draw's seed makes no difference to the answers about draws, seasons, apartments, the logbook or one's own account, apart from its fingerprint. That doesn't cover how long an answer takes, and a new query has to be added to the proof.
- Closing reads only the seeds of the draws that it then makes. So a date that leaves its season keeps its secret.

The compiler checks that no other code makes a seed, and that only closing and the check of a fingerprint can read one. That no two draws have the same seed isn't proved, but is checked on every change.

### Proved of today's requests
- A request to open a single draw, enter, withdraw, close a draw or a season, take a date or give one up is refused exactly when NOTES.md says so, and otherwise takes effect. So someone who has lived in an apartment since before it entered, or last took the date, can give that date up until the deadline. And having taken a date before never bars an apartment from taking it again.
- Wishes can only be reordered while the season is open, by someone who could withdraw them all. The ranking has to list every wish and nothing else, and is saved as asked.
- Each request to withdraw, reorder or take a date counts once toward that person's daily limit. That the limit stops them at 50 is only tested.
- Giving anyone a new role, and disabling or enabling a manager, adds a line to the logbook that names them. Nobody is made a manager while they're disabled. The compiler checks that no other code does those things, though ADMIN_EMAIL adds a manager with no line.

These proofs cover a request that has got past sign-in and runs to its end. That it doesn't crash, or run past the server's limit of 10 seconds, isn't proved.

### Only tested
- Who can see what. To check that only managers see email addresses, a test plays a resident's whole stay twice, with two addresses, and compares all that a neighbor and a visitor are sent.
- That other fair requests work, such as changing a planned day, opening a season or reordering wishes.
- That the calendar has each holiday on the right day, that a season has two or more holidays, and that a new entry ranks last.
- That a later request for a date is told who has it.
- That every other deed reaches the logbook, and that a line has the right author.
- The email, including its order and when it's dropped. Taking over an earlier release's waiting email at an upgrade is tested, but not in a running server.
- Everything on the page, including the ticket numbers, the odds, and which dates are shown as free or taken.

The tests also include several people acting at once, screens that are out of date, lost replies, crashes, mail outages, a hundred years of draws, and random seasons that are compared with a model.

    stet prove --thorough
    stet test --thorough --scripts

## The code
- share/ has the lottery, a season's sharing and the calendar, which both the server and the page use.
- src/ is the server. Start at state.stet, which has the data and its rules, and access.stet, which says who may see and do what. After changing a saved type, run `stet accept`.
- site/ is the page, which starts in site/src/app.stet.

The page uses Stet's look, data tables, dialogs, menus, tabs, toasts, combobox, avatars and icons. A draw's order, an apartment's draws and the logbook are lists and not data tables, since they have one order and no columns to sort. It leaves out tooltips, because most residents are on phones, and relative_time, because a record needs exact times. Wishes are ranked with buttons and not with extra/sortable. In Stet 56, a page that imports that makes `stet build` refuse the server's claim that a seed never reaches the log.

## Putting it online
Stet's pages are experimental, and `stet doc KNOWN.pages` lists their known bugs.

For a hosting service, run `stet release --verify --target x86_64-linux-gnu` and then `stet deploy docker`, which adds a Dockerfile and out/backup. Ship everything in out/, and give it these settings. `stet doc DEPLOY BACKUPS` has the rest.
- HOST=0.0.0.0 serves other machines, and PORT is 8080 by default. HOSTS lists the names that people call it by, separated by commas, such as party.example.com or a router's nas.lan or nas.fritz.box. The server refuses any other, apart from an address or a local name such as localhost.
- STET_BEHIND_PROXY=https says that a proxy in front of it handles TLS. With no proxy, as on a local network, set it to `none`. Passwords and cookies then travel unencrypted.
- DATA is the folder that it saves in, which has to be on a disk that lasts. After the first start, set DATA_THERE=1, so that it won't start empty if that disk is missing. Back it up with `out/backup --from FOLDER --to NEW_FOLDER`, and never with cp.
- ADMIN_EMAIL and ADMIN_PASSWORD add a manager. Use an address that's yours, since its mail can reset the password. If no manager can sign in, a new address adds another.
- SMTP is the mail relay's HOST:PORT, and SMTP_LOGIN is user:password@HOST if it needs a login. MAIL_FROM is the sender's address, and SITE_URL is where a mail's links lead.

An earlier release may refuse data that this one has saved, as when an email is waiting or a date has been taken, so back up before you upgrade. Email that an earlier release had queued is still sent.
