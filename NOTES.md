# Notes

## Open questions
1. **Is it all right that a recount is a hint?** Being asked to recount tells the cashier that her count is off, and someone who knows the rules can often work out how far, and which way. For one ordinary drawer, 15 of the 27 lists that a single slip can bring fit just one such difference. "Twenties, tens and quarter rolls" means $20 short, so she could type one more twenty and balance. The brief wants both a blind count and those questions, so we ask just once, give no reason, and show the supervisor both counts. Asking for some other piles too would blur the hint, and take her longer.
2. **Should she be able to correct a pile that she wasn't asked for?** Two slips can look like one. With a twenty too many and a ten too few she's $10 over, and is asked for the tens but not the twenties. A careful recount then leaves her $20 over, and final, with a twenty on her deposit list that isn't there. We kept that, since the brief asks for just the piles that could explain it. She can say so in her note.
3. **Should the history show corrections and canceled counts?** One supervisor can correct the total to match a short count, and sign it off with no note. Or they can cancel a short first count before its recount, and start again, which also gives the cashier a second guess. The closing's own record shows all of that, but the history and the spreadsheet show no shortage. A correction after the count could need a reason, and the history could mark both.
4. **Should a corrected change stay on record?** Today only totals do. The earlier amount of change, and who corrected it, aren't kept.
5. **May a supervisor count a drawer?** We say no: supervisors see every total, so their count couldn't be blind. A store whose supervisors also work a till would need that changed. Someone who has just been demoted can be given a drawer, though they may have seen its total.
6. **How should two cashiers with one name be told apart?** They look the same when a drawer is given out and in the history, and nobody can be renamed once they've joined. For now, invite them with full names.
7. **May a roll of coins be broken open to make exact change?** We say no: a roll is one piece. A cashier who opens one counts its coins as loose.
8. **Which currency?** US dollars, in one store.

## Rules that always hold
### Who may see and do what
- **A visitor** sees only the sign-in form. Nobody joins without an invitation.
- **A cashier** sees only her own closings. She counts, recounts, gets her lists, and may leave a note for the supervisor.
- **A supervisor** starts a closing, corrects its amounts, and cancels it or signs it off. Supervisors see every closing, and may invite, disable and enable cashiers.
- **A manager** may do what a supervisor does, and gives out roles.

### The count
- The cashier isn't shown the expected total or the difference until her count is final. That holds even if she's promoted meanwhile, or the closing is canceled.
- Someone who has a drawer to count is shown nobody else's total, since another closing may have the same one. So a promoted cashier finishes her drawer before she reviews a closing or opens the history.
- She gets one guess at the total: she never learns what she'd have to recount unless that count is saved.
- Only a drawer's cashier can enter its count.
- A count that matches is final at once. One that's off is recounted once, and is then final whatever it comes to.
- She's asked to recount the denominations where a miscount or swapped digits could explain the difference.
- The numbers that are saved are the ones she sent, and her lists are the ones saved with them.
- Nobody can change a count once it's been sent. A recount is kept beside the first count, and not in its place.
- A drawer has only one count under way at a time.

### The change and the deposit
- For every denomination, the deposit and the change add up to the count.
- The change is exact whenever the pieces allow. If they don't, it's as close as they can come without going over.

### The review
- Only a supervisor enters or corrects an expected total or the change to leave, and never for a drawer that they count themselves. Every earlier total stays on record.
- Only a final count is signed off, and never by the person who counted it.
- A difference isn't signed off without a note.
- A final count can't be canceled.
- A closing is never deleted, and never changes once it's signed off or canceled. Its people's names stay on it, even if an invitation is deleted.

## Other rules that a user would notice
- A miscount is up to 3 pieces, or up to one piece in ten of a larger pile. Swapped digits are two neighbors, as in 45 for 54, or 3 for 30, but not 15 for 105. A usual denomination that was entered as 0 may have been skipped, which can explain up to 100 pieces. The usual ones are $1, $5, $10 and $20 bills, and loose coins up to a quarter.
- If no single slip explains the difference, she recounts the denominations where two slips together would. If those don't either, she recounts the whole drawer.
- In a first count, an empty field means none. A recount covers just the denominations that were asked for. Its fields start empty, and each needs a number.
- Among the ways to make the change, the app banks bills of $20 and up, $2 bills, dollar coins and half dollars when it can. It keeps coins, up to about half of the change, aims for 15% in tens and 25% in fives, and makes up the rest in ones.
- The change to leave can be corrected until the count is final, and the expected total until it's signed off. A correction doesn't start or undo a recount.
- To give a drawer to another cashier, cancel its closing and start a new one. Canceling needs a reason. That and the sign-off note are for supervisors only.
- A cashier can write or change her note from when her count is final until it's signed off. A supervisor who hasn't seen the latest note or total is stopped once, and shown it.
- Drawers' names are compared without regard to case or to spaces at their ends. A month's history spells each drawer as its latest closing does.
- The board and the history show no amounts for a drawer until its count is final. The history files a closing under the day that it was started, in the device's time zone, and adds up final counts whether or not they're signed off.
- The limits are 9,999 pieces of a denomination, $1,000,000 expected and $2,000 of change.
