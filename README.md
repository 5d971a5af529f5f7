# Party Room Holiday Draw

A condominium's lottery for its party room on popular holidays. The manager assigns residents to apartments and opens a draw for each holiday. Each apartment that enters gets one chance, plus another for every past loss, and last year's winner comes last. Closing entries draws a complete order, which everyone can step through. A date that's given up passes down that order. Residents get the news by email, and a logbook shows who did what.

    ADMIN_EMAIL=you@example.com ADMIN_PASSWORD=a-long-password stet run --watch

Open http://127.0.0.1:8081, sign in with those as the manager, and follow the steps on the first screen. Neighbors create their own accounts, or are invited. `stet run` prints the mail that it would send, including their codes. It needs Node 22.15 or later.

[NOTES.md](NOTES.md) has the rules, and how the brief's open questions were answered.

## How a draw can be checked
Opening a draw picks a secret seed, and shows its SHA-256 fingerprint. Closing it shows the seed. At step N, the ticket is the first 12 hex digits of the SHA-256 of `SEED:N`, modulo the number of tickets left, plus 1. Each browser works the order out again, and says whether it agrees. So the same entries and weights always give the same order, even after a crash or from a backup.

The app can't protect against everything:
- Whoever can read the server's disk can see a seed early, so the manager shouldn't be the one who runs the server.
- A manager decides who lives where, so could move in an accomplice or add an apartment that doesn't exist. Every resident can see that in the logbook and the list of apartments.
- Someone who moves in after an apartment was entered waits a week to withdraw it or give up its date. The app can't know who really lives where, so the wait doesn't stop someone who was assigned before the entry, or who stays a week.
- Any manager can demote or disable any other.

## What's proved, and what's tested
**Proved for every change to the saved data** (src/state.stet):
- A draw that has been made is never rerun, changed or removed, and nor are its entries.
- Only someone who lives in an apartment can enter or withdraw it.
- Only someone in the apartment that has a date can give it up. It then moves one place down the order, and never comes back.
- Someone who moved in after an apartment was entered can't withdraw it or give up its date until 168 hours after moving in, by the server's clock.
- Only a manager can change the apartments, say who lives where, or open and close a draw.
- A draw that has entries can't be removed, and a draw's fingerprint is never edited.
- No line of the logbook is changed or removed.
- A change that replaces the name of someone who has an apartment also adds a line to the logbook, with both names.

These say what can't happen. That each fair request works is only tested.

**Proved of the functions that make a draw** (share/lottery.stet, src/standing.stet and src/history.stet):
- The entrants are the apartments that entered, and no others. Each entrant gets exactly one place, and last year's winner comes after all the rest.
- An entrant holds one ticket, and another for each loss. That every ticket is equally likely to come out is only tested.
- Losses and last year's winner are worked out from a list of past draws as NOTES.md says. Reading that list from the saved draws is only tested.

**Checked on every change, but not proved:** a saved order is the one that those functions give, from the seed that was sealed, and a draw is on its holiday's date. An apartment can't have two entries, nor a date two draws, since those are their tables' keys. The compiler checks that only closing a draw can read its stored seed.

**Only tested:** the holidays' dates, the deadlines, that nobody but a new resident is made to wait, who can see what, that every other deed reaches the logbook, such as disabling or enabling a manager, the email, and everything on the page. The tests include several people acting at once, screens that are out of date, lost replies and crashes.

    stet prove --thorough
    stet test --thorough --scripts

## The code
- share/ has the lottery and the calendar, which both the server and the page use.
- src/ is the server. Start at state.stet, which has the data and its rules, and access.stet, which says who may see and do what. After changing a saved type, run `stet accept`.
- site/ is the page, which starts in site/src/app.stet.

The page uses Stet's look, data tables, dialogs, menus, tabs, toasts, combobox, avatars and icons. A draw's order, an apartment's draws and the logbook are lists and not data tables, since they have one order and no columns to sort. It leaves out tooltips, because most residents are on phones, and relative_time, because a record needs exact times.

## Putting it online
Stet's pages are experimental, and `stet doc KNOWN.pages` lists their known bugs.

For a hosting service, run `stet release --verify --target x86_64-linux-gnu` and then `stet deploy docker`, which adds a Dockerfile and out/backup. Ship everything in out/, and give it these settings. `stet doc DEPLOY BACKUPS` has the rest.
- HOST=0.0.0.0 serves other machines, and PORT is 8080 by default. HOSTS lists the names that people call it by, separated by commas, such as party.example.com or a router's nas.lan or nas.fritz.box. The server refuses any other, apart from an address or a local name such as localhost.
- STET_BEHIND_PROXY=https says that a proxy in front of it handles TLS. With no proxy, as on a local network, set it to `none`. Passwords and cookies then travel unencrypted.
- DATA is the folder that it saves in, which has to be on a disk that lasts. After the first start, set DATA_THERE=1, so that it won't start empty if that disk is missing. Back it up with `out/backup --from FOLDER --to NEW_FOLDER`, and never with cp.
- ADMIN_EMAIL and ADMIN_PASSWORD add a manager. Use an address that's yours, since its mail can reset the password. If no manager can sign in, a new address adds another.
- SMTP is the mail relay's HOST:PORT, and SMTP_LOGIN is user:password@HOST if it needs a login. MAIL_FROM is the sender's address, and SITE_URL is where a mail's links lead.
