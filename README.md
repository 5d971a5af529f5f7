# Party Room Holiday Draw

Everyone in a condominium wants the party room on the same few holidays. This web app shares it out by a lottery that any resident can check. An apartment gets one chance, plus another for every past loss, and last year's winner comes last. The draw puts all the entrants in order, so a date that's given up passes to the next in line.

Several holidays can be drawn together as a *season*, in which apartments rank their wishes and each wins one date at most. [NOTES.md](NOTES.md) has the detailed rules.

## Holding a first draw
You need Stet, and Node 22.15 or later. Start the app in this folder:

    ADMIN_EMAIL=you@example.com ADMIN_PASSWORD=a-long-password stet run

1. Open http://127.0.0.1:8080, and sign in with that address and password. You're the manager.
2. Under **Apartments**, press **Add apartments**, choose **By number**, and add `101, 102`.
3. Under **People**, open the menu on your own row, choose **Assign to an apartment**, and pick 101.
4. Press **Invite someone**, and invite Bia, `bia@example.com`, to 102. For now, email is printed in the terminal and isn't sent. Open her link in a private window, choose a password, and sign in as her.
5. As the manager, go to **Draws** and press **Open a draw**. Choose any holiday, plan the draw for four days after today, and press **Open entries**.
6. Press **Enter 101**. In Bia's window, press **Enter 102**.
7. Wait for the planned day, which begins at midnight in Brasília. Nobody can close a draw sooner, so that residents have three whole days to enter. You can stop the app meanwhile, since it saves everything in data/.
8. Open the draw's page, and press **Close entries and draw** and then **Draw now**. It shows who has the room, and each step that led there.

To see the result without waiting, run `stet test src/main.tests`. It follows those steps in Chromium, on a simulated clock, and saves a picture in tmp/screenshots/first-draw.png.

## Checking a draw by hand
Opening a draw picks a secret *seed*, and shows its SHA-256 fingerprint. Closing it shows the seed, which decides the whole order. Your browser checks that by itself, and so can you.

Say that the seed is `festa`, and four apartments have entered. 101 won last year, 102 has no losses, 103 has two and 104 has one. First check that the seed has the fingerprint that was shown:

    $ printf festa | sha256sum
    068f4ebf81d780dc10b28f578b59ba51935e2caedb1812c58d289eb085914790  -

Each chance is a ticket, and tickets are numbered in the apartments' order. Last year's winners wait until nobody else is left. So 102 has ticket 1, 103 has 2 to 4, and 104 has 5 and 6. At step N, take the first 12 hex digits of the SHA-256 of `SEED:N`, find the remainder on dividing by the number of tickets, and add 1:

    $ echo $(( 0x$(printf festa:1 | sha256sum | cut -c 1-12) % 6 + 1 ))
    4

Ticket 4 puts 103 first. Its tickets come out, and the rest are numbered again, so 102 has ticket 1, and 104 has 2 and 3:

    $ echo $(( 0x$(printf festa:2 | sha256sum | cut -c 1-12) % 3 + 1 ))
    3

That puts 104 second, and the order is 103, 104, 102, 101.

For a season, check each date's order in that way, and take everyone's wishes from the season's page. Leave out any date that went by without a draw.
1. Take any apartment that has no date and has wishes left. It asks for the best one that it hasn't asked for yet.
2. If nobody has that date, the apartment keeps it for now. Otherwise the date stays with whichever of the two is earlier in its order.
3. Repeat until every apartment has a date or has run out of wishes.

That's who had each date at the closing, which is as far as the browser checks. The logbook shows what was given up or taken later.

## What the app can't prevent
- Whoever can read the server's disk can see a seed early, so the manager shouldn't run the server. Restoring a backup from before a closing reopens that draw, with a seed that everyone has seen.
- A manager decides who lives where, so they could move in an accomplice or invent an apartment. The logbook shows that. Any manager can also demote or disable any other.
- Someone who moves in after an apartment was entered waits a week to withdraw it, change its wishes or give up its date. That doesn't stop someone who was assigned before the entry, or who stays a week. A manager can also make a winner wait, by moving them out and back.
- Other entering has no wait, and nor has taking a free date. So a new resident can enter a single draw, or a season in which the apartment has no wishes, and give it a win that it never wanted.
- From the planned day on, a manager chooses when each draw closes, and one that's closed first changes the chances in the next. They can also let a draw lapse by never closing it, and nobody then wins or loses.
- An apartment can collect chances by entering holidays that it doesn't want, and giving up those that it wins. Neighbors can also arrange a party that isn't a win, by passing a date down on its eve, or by giving up two dates and taking each other's.
- An email that can't be sent holds up that person's later ones. It's dropped three days after it was written, and only the server's log says so. So a draw can be closed though someone never heard of it.

## What's proved, and what's only tested
    stet prove --thorough
    stet test --thorough --scripts

The proofs are about the server. They trust Stet's store and accounts, the server's clock and the system's randomness.

**These are proved for every change to the saved data,** even by code that's written later:
- A draw that has been made is never rerun, changed or removed. Its order is the one that its entries, their past losses and its sealed seed give. Each entrant has one place, and last year's winners come last.
- A draw is only opened for a holiday's next date, with three whole days' notice. It isn't closed before its planned day, or once its holiday has ended.
- Only a manager can run draws or say who lives where. Only an apartment's residents can act for it, and none of them can skip the week's wait.
- A date is only given up by its deadline, and then passes down its order as NOTES.md says. One that comes on the eve or later costs no chance, and nobody can undo a win on the holiday itself.
- A season's dates are drawn at once. At the closing, no apartment misses a date that it ranked above what it got, unless that went to one that's earlier in its order. A season is one win or one loss at most.
- Only a free date can be taken, and never by an apartment that won it or was passed it, and gave it up. Two apartments never have one date, and taking it is neither a win nor a loss.
- No line of the logbook is changed or removed, and a resident's new name gets one.

**These are proved of today's requests,** if they get past sign-in and don't crash or time out:
- Opening a single draw, entering, withdrawing, closing, taking a date and giving one up are refused exactly when the rules say, and otherwise take effect. A ranking that's accepted is saved as it was asked for.
- Withdrawing, reordering and taking each count once toward the daily limit.
- A new role gets a line in the logbook, and so does disabling or enabling a manager.
- Each seed is 128 fresh random bits, and closing reads only the seeds that it draws with. No answer about draws, apartments, the logbook or one's own account depends on an open draw's seed, apart from its fingerprint. How long an answer takes isn't covered.

That no two draws have the same seed isn't proved, but is checked on every change.

**These are only tested:**
- The tests check who can see what, such as that only managers see email addresses.
- They check that the lottery uses SHA-256 and numbers its tickets as above, that every ticket is equally likely, and that a season is shared out as it would be by hand.
- They check that other fair requests work, such as opening a season, reordering wishes or changing a planned day.
- They check the holidays' dates, the characters that a name can't have, the daily limit's stopping at 50, the rest of the logbook, and all email.
- They check what the page shows, including odds and which dates are free.

The tests also try several people acting at once, lost replies, crashes and mail outages.

## Putting it online
Stet's pages are experimental, and `stet doc KNOWN.pages` lists their known bugs.

For a hosting service, run `stet release --verify --target x86_64-linux-gnu` and then `stet deploy docker`, which adds a Dockerfile and out/backup. Ship everything in out/, and give it these settings. `stet doc DEPLOY BACKUPS` has the rest.
- HOST=0.0.0.0 serves other machines, and PORT is 8080 by default. HOSTS lists the names that people call it by, separated by commas, such as party.example.com or a router's nas.lan. The server refuses any other, apart from an address or a local name such as localhost.
- STET_BEHIND_PROXY=https says that a proxy in front of it handles TLS. With no proxy, as on a local network, set it to `none`. Passwords and cookies then travel unencrypted.
- DATA is the folder that it saves in, which has to be on a disk that lasts. After the first start, set DATA_THERE=1, so that it won't start empty if that disk is missing. Back it up with `out/backup --from FOLDER --to NEW_FOLDER`, and never with cp.
- ADMIN_EMAIL and ADMIN_PASSWORD add a manager. Use an address that's yours, since its mail can reset the password. If no manager can sign in, a new address adds another.
- SMTP is the mail relay's HOST:PORT, and SMTP_LOGIN is user:password@HOST if it needs a login. MAIL_FROM is the sender's address, and SITE_URL is where a mail's links lead.

Back up before you upgrade, since an earlier release may refuse data that a later one has saved. To work on the code, start with [AGENTS.md](AGENTS.md).
