# Notes

## Open questions
The brief and the tickets leave these open. Each has the answer that the app gives today.

- **Do losses ever expire?** No. The brief says "every past loss", so losses on all holidays add up, and a win doesn't clear them.
- **Who is "last year's winner" when the date was passed down?** The apartment that had the date in the end, if it came before the eve. One that gave it up before the holiday isn't held back the next year.
- **Is giving up a loss?** Not for the apartment that was drawn first, or it could collect chances by winning and giving up. One that lost the draw, was passed the date and gave it up too keeps its loss.
- **Which holidays?** A fixed list of national ones and family Sundays, whose dates the app works out. If the manager could name a holiday, a new spelling would get round both "only once" and "last year's winner". So there are no local holidays.
- **Do draws from before the app count?** No. Typing in old results would let the manager set the odds.
- **Portuguese?** The brief is in English, and so is the app.

## Rules that must always hold
`State.rules` in src/state.stet has a heading for each of the first eleven.

1. **Results are final.** A holiday is drawn only once a year, and a date only once. Nobody, including the manager, can rerun or delete a draw that has been made, change its order, weights or entries, change a season's wishes or sharing afterward, or undo a date's passing down.
2. **Who may act.** Only a manager can add or remove apartments, assign residents, or open and close a draw. Only someone who lives in an apartment can enter it, withdraw it, rank its wishes, take a date for it or give up its date, and being a manager makes no difference to that.
3. **The week's wait.** Someone who moved in after an apartment was entered can't withdraw that entry or give up its date until a week (168 hours) after moving in. That goes for managers too, whenever the draw was closed, and for a date that was passed down.
   - If they moved in after any of its wishes in a season, they wait as long to add another or to reorder them.
   - For giving up, the entry that counts is the one that stood at the closing. For a date that was taken, it's the latest taking, and never an entry.
   - Someone who has lived there without a break since before then never waits. Being moved out and back is a new move, even for whoever made the entry, but being assigned to where they already live isn't. A move in the entry's own millisecond counts as before it.
   - The wait extends no deadline. Whoever has to wait is told why, and to ask another resident.
4. **The luck is sealed.** The app lets nobody choose a draw's luck or see it in advance. It comes from a secret seed that's fixed when the draw opens, and is shown when it closes.
5. **The order.** An apartment has at most one entry in a draw, and the order has every entrant exactly once, and nobody else. Each gets one chance, plus another for every past loss. Last year's winner of a holiday comes after every other entrant, whatever name its date is opened under. If a date has two such winners, they're drawn between themselves by their chances.
6. **Notice.** No draw is closed before its planned day, and residents get three whole days' notice of a new draw or an earlier day.
7. **Passing down.** A date that's given up passes to the next apartment in the order, or in a season to the next that has no win there just then. It never moves back up. A date that was taken is free again instead.
8. **Giving up late.** No apartment loses a chance, or comes last next year, for a date that was passed to it on the eve or later. Nobody can undo a win on the holiday itself.
9. **Seasons.** A season's dates are drawn all at once or not at all, and no apartment ever has two wins in one season. At the closing, no apartment misses a date that it ranked above what it got, unless that date went to one that's earlier in its order. Getting nothing ranks last.
10. **Taking a free date.** Two apartments never have the same date at once, even if they ask together. No apartment gets back a date that it won or was passed, and gave up. Taking a date changes no order, nobody's chances, and nobody's place next year.
11. **The logbook.** Nobody can change or remove a line. A manager is never disabled or enabled, and a resident never gets a new name, without one.
12. **Email addresses.** Only managers see other people's.
13. **The order of news.** Each person's is sent in the order in which things happened, across a restart too. One person's stuck mail holds up nobody else's, and no code for joining or resetting a password.

## Other rules
These are the ones that neither SPEC.md nor README.md gives. Days begin and end at midnight in Brasília.

### People and apartments
- A visitor can only create an account or sign in. A newcomer, who has no apartment yet, can tell the manager where they live, and sees nothing of the condominium.
- A resident or a manager sees every apartment, its residents' names, its chances, its wishes, every draw and the logbook, and can change their own name.
- Entries, losses and dates belong to the apartment, and stay with it when its residents change. Its residents see who entered it, unless that person has moved since.
- An apartment can't be renamed. It can be removed only while it has no residents and no entries, and has never taken a date.
- Adding apartments "By number" takes any word for one, as in `301 e 302`, and says only how many were added.
- Disabling someone moves them out. A disabled account has to be enabled before it's made a manager.
- A new name needs a letter or a digit that can be seen, and can't have a control character, a line break or a mark that sets the direction of text. The logbook shows an older name without those. Accents have no limit, so a name can draw over the lines above it.
- Each person can ask to withdraw, reorder wishes, take a date or change their name 50 times in all in 24 hours. Refused requests count too, and a restart clears the count. Ranking a long season can use it all up. Entering, giving up and a manager's work have no limit.

### Opening and closing a draw
- A draw can only be opened for a holiday's next date, and needs a planned day from four days after today to the holiday. A holiday that's nearer than that isn't offered.
- A date on which two holidays fall counts as both, and its page names both. It's one draw, and one win or loss, but its winner comes last for both next year. It isn't offered, and can't be opened, until both of last year's dates have gone by.
- The planned day can be put off to any day from today to the holiday, brought forward only to a day at least four days after today, and never removed. A draw from an earlier release that has none can be closed at any time, or given any day from today to the holiday.
- Residents are told to enter before the planned day, though entries stay open until the manager closes them. A draw with no entries can't be closed, and one that isn't closed by the end of its holiday lapses.
- Weights are worked out at the closing, from every draw that was made before then, by today's rules.
- A draw can be removed only while it's open and has no entries. If it's opened again, it gets a new seed.

### Giving up and taking
- A date can be given up until the end of the holiday's eve. An apartment that took it, or only got it on the eve or later, has until the holiday's end.
- An apartment that's waiting in line has its loss at once. The loss goes if the date reaches it before the eve, unless it gives the date up.
- A date that's passed down on the eve or later is that apartment's to use, but isn't a win. The draw's page, the apartment's record and its email say so.
- An apartment that was drawn first, and gives up on the holiday itself, is told that its win stands before it confirms. The date passes down as usual.
- A date is free when it has been drawn, nobody has it, and its holiday hasn't ended. It isn't drawn again. The first screen, the date's page and its season's page say that it's free.
- The first apartment to ask takes it, whether or not it entered, and a later one is told who has it. An apartment can take any number of dates, whatever it has won, and can still be passed another. If it gives one up, it can take it again.
- Those screens, the results and the apartment's record say that it took the date. The record lists each such date once, and says if it has given it up since it last took it.

### Seasons
- A season is two or more holidays, with one note and one planned day, whose limit is the earliest holiday. Each must be openable today, on a different date, or nothing opens.
- No date is added, closed, replanned or removed alone. A season can be removed only while none of its dates has an entry.
- Once its first holiday has gone by, an open season can still be closed, removed or given a new note, but its planned day can't change. A date that has lapsed is no longer a wish, and stays in the results as never drawn.
- An apartment's entries are its wishes, and a new one ranks last. A ranking has to list each wish once, and nothing else.
- Each date has its own seed and complete order, and all weights come from before the closing. The odds on a date's page are of coming first in its order, and not of getting it.
- At the closing, a date with no entries leaves the season, and stays open as a single draw with the same notice and seed. No email says so, and it can be entered and closed at once. If there's nothing to draw, closing is refused and no date leaves.
- An apartment that has a date at the closing counts as drawn first for it. Nobody has a date that nobody asked for.
- Giving up one date moves no other, and if nobody further down is without a win, nobody has it. An apartment that gave up before the holiday, or only has a date that came on the eve or later, has no win, and can be passed another.
- The question before giving up names who is next, and can be wrong if another date of the season moves while it's open.
- An apartment has one loss for a season if it was in one of the orders, had no date at the closing, and has no win in it. Its record shows the loss beside the earliest date that it was in.
- A very large season can't be closed within the server's 10 seconds, as with 1,200 apartments in all 18 holidays for five years.

### Email and the logbook
- Residents get an email when a draw opens or is brought forward, when a draw that they're in is made, when their apartment takes, gives up or is passed a date, when someone is assigned to their apartment, and when they're moved out. Someone who hasn't accepted their invitation gets none of those.
- A season sends one email where a single draw would, and not one for each date. What's done to all of it gets one line in the logbook, which is listed under each of its dates.
- An email's three days include its time behind the same person's earlier mail, though each is tried at least once. One that the relay refuses outright is dropped at once, and a dropped one holds up nothing.
- The logbook says who entered, ranked, took or gave up a date. A ranking's line has the wishes, and a new planned day's has both days.
- It says who promoted, demoted, disabled or enabled which manager, or withdrew their invitation. Disabling anyone else shows only as their move out. ADMIN_EMAIL adds a manager with no line, and calls each one "Manager".
- When inviting again renames a resident, a manager, or someone to whom that invitation gives an apartment, a line gives both names. A newcomer's new name gets no line, and nor does a request that leaves an account's role, state or name as it was.
- The logbook goes by names, and two people can have one. If Ann is moved out, renamed and assigned again, it says that Ann left and Bob came.
