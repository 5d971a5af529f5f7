# Notes

## Open questions
The brief and the tickets leave these open. Each has the answer that the app gives today.

- **Do losses ever expire?** No. The brief says "every past loss", so losses on all holidays add up, and a win doesn't clear them.
- **Who is "last year's winner" when the date was passed down?** The apartment that had the date in the end, if it came before the eve. One that gave it up before the holiday isn't held back the next year.
- **Is giving up a loss?** Not for the apartment that was drawn first, or it could collect chances by winning and giving up. One that lost the draw, was passed the date and gave it up too keeps its loss.
- **Which holidays?** A fixed list of national ones and family Sundays, whose dates the app works out. If the manager could name a holiday, a new spelling would get round both "only once" and "last year's winner". So there are no local holidays.
- **Do draws from before the app count?** No. Typing in old results would let the manager set the odds.
- **Portuguese?** The brief is in English, and so is the app.

## Decided by the owner
- **Disabling someone who isn't a manager** shows in the logbook only as their move out of an apartment. A disabled account has to be enabled before it's made a manager, so a line that says "made Zed a manager" means that Zed isn't disabled.
- **The logbook goes by names.** If Ann is moved out, renamed and assigned again, it says that Ann left and Bob came, as it would for two people. Two people can have one name.
- **ADMIN_EMAIL adds a manager with no line** in the logbook. Each one that it adds is called "Manager".
- **A manager can let a draw lapse,** by not closing it.
- **Two neighbors can arrange a party that isn't a win.** If the winner tells the next apartment early, and gives up only on the eve, that one has the room and keeps its loss, and neither comes last next year.
- **No date moves by itself, but a free one can be taken.** A date that nobody asked for doesn't go to an apartment that later gives up its own, and no date goes back up its order to one that was passed over.
- **An open season whose first holiday has gone by** can be closed, and its note edited. Its planned day can't change, since that holiday is the limit. If it has no entries it can be removed, but the dates that lapsed stay in the results as never drawn.
- **The week's wait has gaps.** A manager can keep a winner from giving up by moving them out and back, and an account that's assigned before an entry has no wait.
- **Chances can be collected,** by entering unwanted holidays and giving up those that are won.
- **Two winners of a season can swap dates,** by giving up and taking, and neither then has a win.
- **A date that leaves a season** can be entered and closed at once, and no email says that it's still open.
- **The order in which draws are closed** changes their weights.
- **A restored backup can reopen a draw** whose seed is known, and an open draw's seed is plain text on the server's disk.
- **Ranking a long season can use up the daily limit,** which then blocks withdrawing too.
- **Mail is dropped after three days,** and a draw can be closed though its opening email never came.
- **The question before giving up can name the wrong apartment,** if a season changes while it's open.
- **A name can have any number of accents,** even enough to draw over the logbook.
- **"By number" takes any word for an apartment,** and says only how many were added.
- **A very large season can't be closed** within the server's 10 seconds, as with 1,200 apartments in all 18 holidays for five years.

## Who may do what
- **A visitor** can create an account and sign in, and sees nothing else.
- **A newcomer** has an account but no apartment. They can tell the manager where they live, and see nothing of the condominium.
- **A resident** sees every apartment, its residents' names, its chances, its wishes, every draw and the logbook, and can change their own name. They can enter their own apartment, withdraw it, rank its wishes, take a free date for it, and give up a date that it holds.
- **A manager** sees the same, and email addresses too. They add apartments, invite people, assign them to apartments, and open and close draws and seasons. A manager who is assigned to an apartment acts for it as any resident does, and for no other.

## Rules that must always hold
`State.rules` in src/state.stet has a heading for each of the first eleven.

1. **Results are final.** A holiday is drawn only once a year, and a date only once. Nobody, including the manager, can rerun or delete a draw that has been made, change its order, weights or entries, change a season's wishes or sharing afterward, or undo a date's passing down.
2. **Who may act.** Only a manager can add or remove apartments, assign residents, or open and close a draw. Only someone who lives in an apartment can enter it, withdraw it, rank its wishes, take a date for it or give up its date, and being a manager makes no difference to that.
3. **The week's wait.** Someone who moved in after an apartment was entered can't withdraw that entry or give up its date until a week (168 hours) after moving in. That goes for managers too, whenever the draw was closed, and for a date that was passed down.
   - If they moved in after any of its wishes in a season, they wait as long to add another or to reorder them.
   - For giving up, the entry that counts is the one that stood at the closing. For a date that was taken, it's the latest taking, and never an entry.
   - Someone who has lived there without a break since before then never waits. Being moved out and back is a new move, even for whoever made the entry, but being assigned to where they already live isn't. A move in the entry's own millisecond counts as before it.
   - The wait extends no deadline. Whoever has to wait is told why, and to ask another resident.
4. **The luck is sealed.** The app lets nobody choose a draw's luck or see it in advance. It comes from a secret seed that's fixed when the draw opens, and is shown when it closes.
5. **The order.** An apartment has at most one entry in a draw, and the order has every entrant exactly once, and nobody else. Each gets one chance, plus another for every past loss. Last year's winner of a holiday comes after every other entrant, whatever name its date is opened under. If a date has two such winners, they're drawn between themselves by their chances.
6. **Notice.** No draw is closed before its planned day, and residents get three whole days' notice of a new draw or an earlier day.
7. **Passing down.** A date that's given up passes to the next apartment in the order, or in a season to the next that has no win there just then. It never moves back up. A date that was taken is free again instead.
8. **Giving up late.** No apartment loses a chance, or comes last next year, for a date that was passed to it on the eve or later. Nobody can undo a win on the holiday itself.
9. **Seasons.** A season's dates are drawn all at once or not at all, and no apartment ever has two wins in one season. At the closing, no apartment misses a date that it ranked above what it got, unless that date went to one that's earlier in its order. Getting nothing ranks last.
10. **Taking a free date.** Two apartments never have the same date at once, even if they ask together. No apartment gets back a date that it won or was passed, and gave up. Taking a date changes no order, nobody's chances, and nobody's place next year.
11. **The logbook.** Nobody can change or remove a line. A manager is never disabled or enabled, and a resident never gets a new name, without one.
12. **Email addresses.** Only managers see other people's.
13. **The order of news.** Each person's is sent in the order in which things happened, across a restart too. One person's stuck mail holds up nobody else's, and no code for joining or resetting a password.

## Other rules
- Days begin and end at midnight in Brasília.
- A draw can only be opened for a holiday's next date, so last year's winner is settled by then.
- A date on which two holidays fall counts as both, whichever name it's opened under, alone or in a season. Its winner comes last for both next year, and its page names both. It isn't offered, and can't be opened, until both of last year's dates have gone by. It's still one draw, and one win or loss.
- A new draw needs a planned day, at least four days after today and no later than its holiday. A holiday that's nearer than that isn't offered, and can't be opened.
- Closing is refused until the planned day begins, and the manager's screen says when that is. The draw's page and the opening email tell residents to enter before that day, though entries stay open until the manager closes them.
- The planned day can be put off to any day from today to the holiday, brought forward only to a day at least four days after today, and never removed. The logbook's line gives both days.
- A draw from an earlier release that has no planned day can be closed at any time, or given any day from today to the holiday.
- A draw that isn't closed by the end of its holiday lapses, and nobody wins or loses it.
- A draw can be removed only while it's open and has no entries. If it's opened again, it gets a new seed.
- Entries, losses and dates belong to the apartment, and stay with it when its residents change.
- An apartment's residents see who entered it, unless that person has moved since. The logbook still says.
- A draw with no entries can't be closed. An apartment's weight is worked out when the draw is closed, so it counts every draw that was made before then.
- A date can be given up until the end of the holiday's eve. An apartment that only got it on the eve or later has until the holiday's end.
- If every entrant gives up a date, it's free, and it isn't drawn again.
- An apartment that's waiting in line has its loss at once. The loss goes if the date reaches it before the eve, unless it gives the date up.
- A date that's passed down on the eve or later is that apartment's to use, but isn't a win. The draw's page, the apartment's record and its email say so.
- An apartment that was drawn first, and gives up on the holiday itself, still has the win, and is told so before it confirms. The date passes down as usual.
- A draw that has been made keeps its weights and its order. A later draw counts all past ones by today's rules.
- An apartment can't be renamed, and can be removed only while it has no residents and no entries, and has never taken a date.
- Residents get an email when a draw opens or is brought forward, when a draw that they're in is made, when their apartment takes, gives up or is passed a date, when someone is assigned to their apartment, and when they're moved out. Someone who hasn't accepted their invitation gets none of those.
- An email that still can't be sent three days after it was written is dropped, and then holds up nothing. That counts its time behind the same person's earlier mail, though each email is tried at least once. One that the relay refuses outright is dropped at once.
- Each person can ask to withdraw, to reorder wishes, to take a date or to change their name 50 times in all in 24 hours, so that they can't flood the logbook. Refused requests count too, and a restart clears the count. Entering, giving up and a manager's work have no limit.
- A new name needs a letter or a digit that can be seen, and can't have a control character, a line break or a mark that sets the direction of text. If an older name has one of those, the logbook is shown without it.
- Disabling someone moves them out of their apartment.
- The logbook says who promoted, demoted, disabled or enabled which manager, or withdrew their invitation.
- When inviting again renames a resident, a manager, or someone to whom that invitation gives an apartment, a line gives both names. A newcomer's new name gets no line.
- Those lines show no email address, and a request that leaves the account's role, state or name as it was adds none of them.

## Seasons
The rules above hold for each date of a season, apart from what these change.
- A season is two or more holidays, with one note and one planned day. Each must be openable today, on a different date, or nothing opens. The earliest is the limit for the planned day.
- No date is added, closed, replanned or removed alone. A season can be removed only while none of its dates has an entry.
- Residents get one email when a season opens or is brought forward. Each apartment that's in one of its orders gets one at the closing.
- What's done to a whole season gets one line in the logbook, which is listed under each of its dates.
- An apartment's entries are its wishes, and a new entry ranks last. A date that lapsed before the closing is no longer a wish.
- A resident can add a wish or reorder them until the closing.
- A ranking has to list each wish once, and nothing else. The logbook shows it.
- One closing draws every date, each with its own seed and complete order. All weights come from before that closing.
- A date that has gone by is ignored. One with no entries leaves the season, and stays open as a single draw with the same notice and seed. If there's nothing to draw, closing is refused and no date leaves.
- Each apartment asks for its first wish, and each date keeps the asker that's earliest in its order. One that's turned down or displaced asks for its next wish, until each has a date or has run out. If nobody asked for a date, nobody has it.
- An apartment that has a date at the closing counts as drawn first for it, for wins, deadlines and next year.
- A date that's given up never moves back up its order, and no other date moves. If nobody further down is without a win, nobody has it. An apartment that gave up before the holiday, or only has a date that came on the eve or later, has no win, and can be passed another.
- A season is one loss at most. An apartment has that loss if it was in one of the orders, had no date at the closing, and has no win in the season. Its record shows the loss beside the earliest date that it was in.
- The odds on a date's page are of coming first in its order, and not of getting it.

## Free dates
- A date is free when it has been drawn, nobody has it, and its holiday hasn't ended, in a single draw or a season. The first screen, the date's page and its season's page say so.
- A resident can take a free date for their own apartment, which needn't have entered. The first request that's accepted gets it, and a later one is told who has it.
- Those screens, the results and the apartment's record then say that it took the date, and the logbook says who did. The record lists each such date once, and says if it has given it up since it last took it.
- Taking a date, or giving that up, is neither a win nor a loss. An apartment can take any number of dates, whatever it has won, and can still be passed another.
- A taken date can be given up until the end of its holiday, with the usual email and line in the logbook. It's then free again, for that apartment too.
