# Notes

## Open questions
None.

## Rules that always hold
### Who may see and do what
- **A visitor** sees only the sign-in form. Nobody joins without an invitation.
- **A cashier** sees only her own closings. She counts, recounts, gets her lists, and may leave a note for the supervisor. She never sees a supervisor's reasons.
- **A supervisor** starts a closing, corrects its amounts, hands it to another cashier, checks its cash, and cancels it or signs it off. Supervisors see every closing, and may invite, disable and enable cashiers.
- **A manager** may do what a supervisor does, and gives out roles.
- Supervisors and managers aren't given drawers. Someone who has just been demoted may be, though they may have seen its total.

### The count
- The cashier isn't shown the expected total or the difference until her count is final. That holds even if she's promoted meanwhile, or the closing is canceled.
- Until her count is final, the piles to recount are all that she learns of the total.
- Someone who has a drawer to count is shown nobody else's total, since another closing may have the same one. So a promoted cashier finishes her drawer before she reviews a closing or opens the history.
- She gets one guess at the total: she never learns what she'd have to recount unless that count is saved.
- Only a drawer's cashier can enter its count.
- A count that matches is final at once. One that's off is recounted once, and is then final whatever it comes to. That holds though being asked is a hint.
- She's asked to recount the denominations where a miscount or swapped digits could explain the difference. She recounts only those, even if she finds a slip in another.
- The numbers that are saved are the ones she sent, and her lists are the ones saved with them.
- Nobody can change a count once it's been sent. A recount is kept beside the first count, and not in its place.
- A drawer has only one count under way at a time. If an earlier build started two, under names that differ only in their spaces, both can be finished.
- A drawer whose count waits for review is never started again unless the supervisor has been told of that count.

### The change and the deposit
- For every denomination, a cashier's deposit and change add up to her count, and a closing's add up to its checked count.
- The change is exact whenever those pieces allow. If they don't, it's as close as they can come without going over.

### Handovers
- A handover changes a closing's cashier and nothing else. It never changes the drawer's total or its change.
- Only a supervisor who may review a closing hands it over, and only until a first count is sent or it's canceled.
- No drawer is handed over during its recount. If its cashier can't finish, it's canceled and started again, which marks it "Canceled after count".
- No drawer is handed to someone who entered or corrected its total or its change.
- A closing's cashier never changes without a handover on record, which says from whom, to whom, by whom and when. No handover is ever changed or removed.

### Checks
- The **checked count** is the cashier's final count, with each checked pile replaced by its latest check. With no check, it's her final count.
- Only a supervisor who may review a closing checks it, from when its count is final until it's signed off. Nobody checks their own drawer.
- A check never changes what the cashier sent or the lists that she was given, and no check is ever changed or removed.
- No check changes a pile of the checked count without a reason on record. One that lacks a reason saves nothing.
- A closing is marked "Changed by check" in the history and the spreadsheet just when some check changed a pile, even if the total is the same or the pile was put back.

### The review
- Only a supervisor enters or corrects an expected total or the change to leave, and never for a drawer that they count themselves. Every earlier total stays on record.
- Once a first count has been sent, its total is never corrected without a reason on record. A correction that lacks one saves nothing, not even its change.
- Every final count whose total was corrected after its first count is marked "Corrected after count" in the history and the spreadsheet, even if the total was put back. Every closing that was canceled after its first count is marked "Canceled after count". No other closing gets either mark.
- Only a final count is signed off, and never by the person who counted it.
- A supervisor never signs off past someone else's note, total or check that came after she opened the review, without being stopped once.
- A difference between the checked count and the total isn't signed off without a note.
- A final count can't be canceled.
- A closing is never deleted, and never changes once it's signed off or canceled. Its people's names stay on it, even if an invitation is deleted.
- No invitation changes a name that a closing shows.

## Other rules that a user would notice
- A miscount is up to 3 pieces, or up to one piece in ten of a larger pile. Swapped digits are two neighbors, as in 45 for 54, or 3 for 30, but not 15 for 105. A usual denomination that was entered as 0 may have been skipped, which can explain up to 100 pieces. The usual ones are $1, $5, $10 and $20 bills, and loose coins up to a quarter.
- If no single slip explains the difference, she recounts the denominations where two slips together would. If those don't either, she recounts the whole drawer.
- In a first count, an empty field means none. A recount covers just the denominations that were asked for. Its fields start empty, and each needs a number.
- Among the ways to make the change, the app banks bills of $20 and up, $2 bills, dollar coins and half dollars when it can. It keeps coins, up to about half of the change, aims for 15% in tens and 25% in fives, and makes up the rest in ones.
- The change to leave can be corrected until the count is final, and the expected total until it's signed off. A correction doesn't start or undo a recount.
- Starting a drawer whose count waits for review stops the supervisor once, and saves nothing. She's told who made each such count and when it became final, with no amounts, and her typing is kept. Pressing Start again goes ahead, unless another count has come in since.
- A correction's reason can't be blank, and has up to 1,000 characters. The closing's record shows it with its correction. A correction before the first count needs none. Nor does one of the change alone, and a reason that's typed with that isn't kept.
- Earlier amounts of change aren't kept. Her saved lists show what was left.
- A drawer is handed to anyone who could be given a new one, apart from its present cashier. That needs no reason, and it can be handed on again, or back. The board, the history and the spreadsheet list it once, under whoever has it, with no mark.
- A demoted supervisor who entered a drawer's amounts is offered for its handover, and then refused. Builds from before handovers didn't save who corrected the change alone, so one of those corrections doesn't stop it.
- A drawer that's handed over leaves its old cashier's list, and her page says that it's no longer hers. What she had typed is only quoted, to her alone. Whoever gets it starts with empty fields, even if it comes back to her.
- Someone whose drawer was handed away sent no count, so if she's promoted she may review it like any other supervisor.
- A supervisor who hasn't seen the latest handover is stopped once before making hers, and shown it. She's stopped once before canceling too. A correction doesn't stop a handover.
- The cashier's steps are called "Count", "Confirm" and "Set aside". The check form's buttons stay in view while its piles scroll.
- Canceling needs a reason. That and the sign-off note are for supervisors only. A closing that's started again has a first count of its own, even for the same cashier.
- A cashier can write or change her note from when her count is final until it's signed off. A supervisor who hasn't seen the latest note, total or check is stopped once before checking or signing off, and shown it. Her typing is kept.
- Whatever stops a supervisor once does so however close to a save of hers it comes, even if it was put back, or came before the count was final. Her own changes don't stop her, unless she made them on another page and this one hasn't yet heard. Canceling is stopped by someone else's total or handover, or by a first count.
- A check has at least one pile, each counted as the pieces in the drawer and the deposit together. Its fields start empty. An empty one is unchecked, and 0 means none.
- A check's reason has a correction's limits. A check that agrees with the checked count needs none, but one that's typed is kept. The record shows every check, with its piles, its reason, who made it and when.
- The result, the possible slips, the board, the history, its sums and the spreadsheet go by the checked count.
- After a check, the change list stays as it last stood if the checked count still has those pieces, and no other choice comes closer without going over. Otherwise it's chosen afresh, as for a count. The rest is the deposit.
- The review of a checked closing shows its lists. It prints as just those, with the drawer, the day that the closing was started, the cashier and whoever made the latest check. No reason is printed, since the paper goes in the bag.
- The cashier's sheet keeps her own count, result and lists. It adds everyone who checked, each pile that now differs from hers with who last checked it, and the checked total and result. If any pile or list differs, it says that the latest checker's lists replace hers, and drops any warning that her change fell short.
- Drawers' names are compared without regard to case or to spaces at their ends, and any other run of spaces counts as one. A space is whatever Unicode calls white space, such as a tab or a no-break space. A month's history spells each drawer as its latest closing does.
- The board and the history show no amounts for a drawer until its count is final. The history files a closing under the day that it was started, in the device's time zone, and adds up final counts whether or not they're signed off.
- With "Corrected after count", the history gives the total that stood at the first count. Results and sums still go by the latest total. With "Changed by check", it gives the cashier's own final total. A closing can have both. A canceled closing has no amounts and only its own mark, even if its total was corrected too.
- The history's search goes by what Drawer, Cashier, Result and Deposit show, whatever the case of the letters. Result and Deposit sort by amount, with the largest shortage lowest.
- The history's list of closings can be narrowed to any of the marks, and lists a closing once if it has any that's chosen. As with its other filters, the sums and the spreadsheet still cover the whole month.
- The spreadsheet's last four columns are "Mark", "Expected at first count", "Checked by" and "Cashier counted". Two marks read "Corrected after count; Changed by check". Each amount is empty without its mark. "Checked by" names whoever made the latest check, even one that agreed.
- A correction that was saved before reasons were asked for has none. It counts as after the first count if its time is later. Newer ones go by the order in which they were saved, whatever the clock said.
- Once a closing or a handover names someone who hasn't accepted, their address can't be invited under any other name, even one that differs only in case, until their invitation is deleted. The refusal sends no mail, and their link still works.
- A closing's record lists its events in the order that they happened, each with the time that the clock gave. Events that an earlier build saved come before any newer ones. Among those, a correction goes by its time, but never ahead of an earlier total, after the ending, or on the wrong side of a first count that it's known to have come before or after.
- Cashiers who share a name are invited with their full names, since nothing else tells them apart.
- A roll of coins is one piece, and isn't broken open to make change. A cashier who opens one counts its coins as loose.
- Amounts are in US dollars, for one store.
- The limits are 9,999 pieces of a denomination, $1,000,000 expected and $2,000 of change.
