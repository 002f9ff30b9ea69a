# Notes
"She" is always the cashier.

## Open questions
None.

## Rules that always hold
### Who may see and do what
- **A visitor** sees only the sign-in form. Nobody joins without an invitation.
- **A cashier** sees only her own closings. She counts, recounts, gets her lists, and may leave a note for the supervisor. She never sees a supervisor's reasons or sign-off note.
- **A supervisor** sees every closing, and may invite, disable and enable cashiers. Only a supervisor starts, corrects, hands over, checks, cancels or signs off a closing, and never one of which they're the cashier.
- **A manager** may do what a supervisor does, gives out roles, and may demote or disable another manager.
- Supervisors and managers aren't given drawers.

### The count
- The cashier isn't shown the expected total or the difference until her count is final, even if she's promoted meanwhile or the closing is canceled. Until then, the piles to recount are all that she learns of the total.
- Someone who has a drawer to count is shown nobody else's total, since another closing may have the same one. So a promoted cashier finishes her drawer before she reviews a closing or opens the history.
- She gets one guess at the total: she never learns what she'd have to recount unless that count is saved.
- Only a drawer's cashier can enter its count. The numbers that are saved are the ones she sent, and her lists are the ones saved with them.
- A count that matches is final at once. One that's off is recounted once, and is then final whatever it comes to. She recounts only the denominations where a miscount or swapped digits could explain the difference.
- Nobody can change a count once it's been sent. A recount is kept beside the first count, and not in its place.
- A drawer has only one count under way at a time. If an earlier build started two, under names that differ only in their spaces, both can be finished.
- A drawer whose count waits for review is never started again unless the supervisor has been told of that count.

### The change and the deposit
- For every denomination, a cashier's deposit and change add up to her count, and a closing's add up to its checked count.
- The change is exact whenever those pieces allow. If they don't, it's as close as they can come without going over.

### Handovers
- A handover changes a closing's cashier and nothing else, and is only made until a first count is sent or the closing is canceled.
- No drawer is handed to someone who entered or corrected its total or its change.
- A closing's cashier never changes without a handover on record, which says from whom, to whom, by whom and when.

### Checks
- The **checked count** is the cashier's final count, with each checked pile replaced by its latest check. With no check, it's her final count.
- A closing is only checked from when its count is final until it's signed off.
- A check never changes what the cashier sent or the lists that she was given.

### The review
- It takes a reason on record to correct a total once a first count has been sent, to change a pile of the checked count, or to cancel a closing. It takes a note to sign off a difference between the checked count and the total. A request that lacks one saves nothing.
- Only a final count is signed off, and a final count can't be canceled.
- **A supervisor is stopped once** by what someone else has done since the review was opened. The action saves nothing, the change is shown, and the typing is kept. That holds however close to the supervisor's own save it came, and even if it was put back or came before the count was final. A supervisor's own change only stops them if it was made on another page, and this one hasn't yet heard.

  | Action | What stops it |
  |-|-|
  | Checking or signing off | a cashier's note, a total or a check |
  | Canceling | a total, a handover or a first count |
  | Handing over | a handover |

### The record
- A closing is never deleted, and never changes once it's signed off or canceled. No total, handover or check on its record is ever changed or removed.
- A closing keeps its people's names, even if an invitation is deleted or sent again.
- **The history and the spreadsheet mark** just these closings. A final count can have both of its marks.

  | Mark | Is on | Comes with |
  |-|-|-|
  | Corrected after count | a final count whose total was corrected after its first count, even if it was put back | the total that stood at the first count |
  | Changed by check | a final count where some check changed a pile, even if the total is the same or the pile was put back | the cashier's own final total |
  | Canceled after count | a closing that was canceled after its first count | no amounts |

## Other rules that a user would notice
### Starting a closing
- Drawers' names are compared without regard to case or to spaces at their ends, and any other run of spaces counts as one. A space is whatever Unicode calls white space, such as a tab or a no-break space.
- The warning about a drawer that waits for review says who made each such count and when it became final, with no amounts. Nothing is saved, and the typing is kept. Pressing Start again goes ahead, unless another count has come in since.
- Once a closing or a handover names someone who hasn't accepted, their address can't be invited under any other name, even one that differs only in case, until their invitation is deleted. The refusal sends no mail, and their link still works.

### Counting
- The cashier's steps are called "Count", "Confirm" and "Set aside".
- In a first count, an empty field means none. A recount's fields start empty, and each needs a number.
- A roll of coins is one piece, and isn't broken open to make change. A cashier who opens one counts its coins as loose.
- A miscount is up to 3 pieces, or up to one piece in ten of a larger pile. Swapped digits are two neighbors, as in 45 for 54, or 3 for 30, but not 15 for 105. A usual denomination that was entered as 0 may have been skipped, which can explain up to 100 pieces. The usual ones are $1, $5, $10 and $20 bills, and loose coins up to a quarter.
- Among the ways to make the change, the app banks bills of $20 and up, $2 bills, dollar coins and half dollars when it can. It keeps coins, up to about half of the change, aims for 15% in tens and 25% in fives, and makes up the rest in ones.
- She can write or change her note from when her count is final until it's signed off.

### Corrections
- The change to leave can be corrected until the count is final, and the expected total until it's signed off. A correction doesn't start or undo a recount.
- A reason or a note has up to 1,000 characters, and a blank one counts as none. The record shows each reason with its correction or check.
- A correction before the first count needs no reason. Nor does one of the change alone, and the record keeps neither its reason nor the earlier amount.
- A correction that was saved before reasons were asked for has none, and counts as after the first count if its time is later. Newer ones go by the order in which they were saved.

### Handovers
- A drawer is handed to anyone who could be given a new one, apart from its present cashier. That needs no reason, and it can be handed on again, or back. It's listed once, under whoever has it.
- A demoted supervisor who entered a drawer's amounts is offered for its handover, and then refused. Builds from before handovers didn't save who corrected the change alone, so one of those corrections doesn't stop it.
- A drawer that's handed over leaves its old cashier's list, and her page says that it's no longer hers. What she had typed is only quoted, to her alone. She sent no count, so if she's promoted she may review it.
- Whoever gets the drawer starts with empty fields, even if it comes back to her.

### Checks
- A check has at least one pile, each counted as the pieces in the drawer and the deposit together. Its fields start empty. An empty one is unchecked, and 0 means none. The form's buttons stay in view while its piles scroll.
- A check that agrees with the checked count needs no reason, but one that's typed is kept. The record shows every check, with its piles, who made it and when.
- After a check, the change list stays as it last stood if the checked count still has those pieces, and no other choice comes closer without going over. Otherwise it's chosen afresh, as for a count.
- The review of a checked closing shows its lists. It prints as just those, with the drawer, the day that the closing was started, the cashier and whoever made the latest check. No reason is printed, since the paper goes in the bag.
- The cashier's sheet keeps her own count, result and lists. It adds everyone who checked, each pile that now differs from hers with who last checked it, and the checked total and result. If any pile or list differs, it says that the latest checker's lists replace hers, and drops any warning that her change fell short.

### The record and the history
- The result, the possible slips, the board, the history and the spreadsheet go by the checked count and the latest total. The board and the history show no amounts until a count is final.
- A closing's record lists its events in the order that they happened, each with the time that the clock gave. Events that an earlier build saved come before any newer ones. Among those, a correction goes by its time, but never ahead of an earlier total, after the ending, or on the wrong side of a first count that it's known to have come before or after.
- The history files a closing under the day that it was started, in the device's time zone, and adds up final counts whether or not they're signed off. It spells each drawer as its latest closing of the month does.
- Its search goes by what Drawer, Cashier, Result and Deposit show, whatever the case of the letters. Result and Deposit sort by amount, with the largest shortage lowest.
- Its list can be narrowed to any of the marks, and has a closing once if it has any that's chosen. Whatever the filters, the sums and the spreadsheet cover the whole month.
- The spreadsheet's last four columns are "Mark", "Expected at first count", "Checked by" and "Cashier counted". Two marks read "Corrected after count; Changed by check". Each amount is empty without its mark. "Checked by" names whoever made the latest check, even one that agreed.
