# Reviews
These describe the commits that they name. The three bugs have been fixed since, and so have the bar on a free date and the date with two holidays. NOTES.md lists the rest as decided.

## 9 January 2027, of 5bc3a31

### Bugs, worst first

**1. A manager who has just moved into a rival's apartment can take away its extra chance, or its place in line, in a season.**

*Input.* A season of Christmas 2027 and New Year's Day 2028 is planned for 1 December. The manager lives in 103. In March, 101, 102 and 103 enter only Christmas, whose order will be 101, 102, 103. Nobody has a past loss. On 1 December, within a minute, the manager moves into 102, enters 102 for New Year's Day, closes the season, gives up New Year's Day for 102, and moves back to 103.

*Right answer.* 102 lost the only date that it asked for, so it has two chances, and it gets Christmas if 101 gives that up. That's what happens if the manager only closes. SPEC.md gives a chance for every loss, and the week's wait (rule 13) is there so that a minute's stay can't undo what an apartment's residents entered. In that same minute, withdrawing 102 and reordering its wishes are both refused. NOTES.md applies the wait to each date alone, and so allows each step, but the result is the one that the ticket "A manager can give away a rival's date" called a fault.

*What it did.* Every request succeeded. 102 has neither a date nor a loss: 101 to 103 have 1, 1 and 2 chances, and not 1, 2 and 2. Nor can 102 take New Year's Day, since it "gave up this date". If the manager leaves out the giving up, 102 has a win that it never asked for. When 101 gives up Christmas on 10 December, 102 is then passed over, and the manager's 103 gets it. The logbook and 102's email show what was done, but nobody can undo it.

**2. A name can have a hidden mark that sets the direction of text.** This one is minor.

*Input.* A resident changes their name to `Ana`, a space, U+200F (the right-to-left mark) and `101 102`.

*Right answer.* It's refused, as a name with U+202E is. NOTES.md says that a new name can't have "a mark that sets the direction of text".

*What it did.* It saved the name, and in Chromium the logbook reads "Ana 102 101". `Ana` followed by U+061C (the Arabic letter mark) is accepted too. I saw only the name itself reordered, and not the words around it.

### For the owner to decide
I tried each of these. README.md or NOTES.md names all but the last three.
- **A manager can bar apartments from a free date for good.** Easter was free. The manager moved into 102, took it and gave it up, and did the same in 103, with no wait. 102's own resident was then refused, and the room stayed empty. That comes from the first open question in NOTES.md, since the ticket doesn't ask for that refusal.
- **A manager can keep a winner from giving up.** Easter's winner was moved out and back on 22 March, and was told to wait a week, which ends after the holiday.
- **An account that's assigned before an entry has no wait.** A manager invited one, put it in 101, and it gave up 101's date on the day of the draw.
- **A restored backup lets a draw be made again.** With data from before a closing, whose seed everyone had seen, one more apartment entered, and the winner changed. An open draw's seed is also plain text in the data folder.
- **Two winners of a season can swap dates, and shed both wins.** 101 won Christmas and 102 New Year's Eve, with nobody else in line. Each gave up its date and took the other's. Both have a party, and neither has a win, so neither comes last next year.
- **A name can deface the logbook for good.** `A` with 99 combining accents draws a stripe over whatever is above it.
- **A very large season can't be closed.** With 1,200 apartments that had all entered 18 holidays for five years, the first screen's query took 10 s, and closing was refused at the server's limit of 10 s. That's far beyond a likely condominium. After ten years, 400 apartments with 120 in each of 18 draws took 0.4 s and 1 s, and 1,200 with 600 in each of 6 took 0.8 s and 1.7 s.

### What else I tried, and found right
- **The built server:** visitors, newcomers and residents asking for what isn't theirs, 20 apartments asking for one date together, a repeated request, a kill and a restart, impossible dates, two managers demoting each other at once, and invitations and ADMIN_EMAIL for addresses that are already in use.
- **The draw:** orders and sharings of up to 1,200 apartments matched a separate program that follows README.md's steps by hand. A scratch build wrote the past years, and the committed one made the draws that I checked.
- **Scenes and Chromium:** taking and giving up around midnight on the eve and the holiday, a season with a date that lapsed and one that left, a draw left to lapse, an apartment that takes a date it was passed over for, a double click, a lost reply, a move or a restart during a request, and a phone's width.

## 9 January 2027, a second review, of c4486c7
This one looked where the first didn't: mail, upgrades, accounts, the manager's dialogs and many open pages. The code hasn't changed, so the two bugs above are still open.

### Bugs

**3. After a mail outage, a resident's newest email can give the wrong deadline, or a date that they no longer have.** This one is minor, since the second change has to come while the first email is waiting to be tried again.

*Input.* The mail relay is down from 09:01 to 09:41 UTC on 1 March 2027. At 09:01 the manager opens Christmas, planned for 1 December. At 09:42 they bring it forward to 1 April.

*Right answer.* The last thing that residents are told is to enter before 1 April, or else the older email shows that it's older. That email is their notice of the earlier day (rule 16).

*What it did.* "Brought forward … enter your apartment before 1 April 2027" came first, dated 09:42. Then came "Entries are open … enter your apartment before 1 December 2027", dated 09:50, with nothing to say that it's out of date. Someone who goes by their newest email misses the draw. Likewise, an apartment was passed Easter during an outage, and gave it up a minute after that ended. It was sent "Your apartment gave up Easter 2027", and then "The party room is yours for Easter 2027". The pages that the emails link to aren't affected.

### For the owner to decide
I tried each of these. README.md or NOTES.md gives the rule behind the first five.
- **Chances can be collected in four days, at no risk.** 101 entered all 17 other holidays against three neighbors, and gave up each one that it won. It went into Christmas with 12 chances, against 1 for an apartment that wanted only Christmas.
- **A manager can win a date that leaves a season, before anyone knows that it has.** Nobody had entered New Year's Day. The manager closed the season and won Christmas, and then at once entered New Year's Day and closed that too, for a second win. The email to 102, which got nothing, didn't say that a date was still open.
- **On 21 April 2030, Easter is also Tiradentes Day, and the manager chooses which is drawn.** I opened it as Tiradentes Day, and the winner of Easter 2029 didn't come last for Easter Sunday.
- **The order in which a manager closes draws changes the weights.** Easter and Christmas had the same planned day. Closing Easter first gave its loser two chances for Christmas, and not one.
- **Ranking a long season can use up the daily limit.** With 18 wishes, moving four of them up took over 50 presses. The 51st was refused, and so was a withdrawal. On the last day, that would leave a half-made ranking in the draw.
- **Mail that can't be sent for three days is dropped.** After an outage of 80 hours, a draw's opening email never came, and the draw could be closed as planned.
- **The question before giving up can name the wrong apartment.** In a season it said "It passes to 103". While it was open, 102 gave up its own date, and so the date passed to 102.
- **"By number" takes any word for an apartment.** `201-204, 301 e 302, Cob 1` added 201-204, 301, E, 302, COB and 1. The page and the logbook both say only that six were added.

### What else I tried, and found right
- **Upgrades:** data from three earlier releases (5521457, 5d3bc2c and d72c30c) kept its chances and its logbook. The first one's draws could be closed, given up and taken, and its waiting email was sent. An earlier release refuses data that has a taken date. It does start if none has been taken, though README.md says that it won't.
- **Mail, through a real relay:** an address that's refused or put off among good ones, addresses with accents, `+` or `'`, and a SITE_URL that ends in a slash.
- **Accounts:** joining with an address that's invited or in use, a reset link used twice, a disabled person's reset and invitation, and demoting or disabling someone whose page is open. The daily limit is 50 on four cores too.
- **Pages:** a double click on a wish, withdrawals and rankings that are late, repeated or offline, two managers editing one notice, the invitation's apartment field, bad addresses and logbook cursors, and a phone in Portuguese in another time zone.
- **Load:** 400 apartments with ten years of nine dates, 120 entrants in each, and 100 first screens open in Chromium. Entering took 25 ms at most. With seasons the server used up to 2.9 of its 4 cores, and with single draws 0.3. A scratch build wrote the past years, and the committed code served them.

I couldn't try `stet deploy docker` or out/backup, since this toolchain lacks the tool that makes them. `stet release` passed, and DATA_THERE=1 refused an empty folder.
