# Reviews

## 2027-01-09, at cf8f5b5
I found three bugs, all on the page. None loses data, gets a sum wrong or shows a cashier her total.

Each example begins with Sue giving Ann Lane 1, with $1,040.00 expected and $150.00 of change. Tom is another supervisor, and Bo and Cy are cashiers. "Ann is $40 short" means that she counts 40 twenties, 10 tens, 12 fives, 35 ones and 20 quarters, and recounts 40 twenties.

### Bugs
1. **Searching the history for a shortage finds none.**
   - Input: Ann is $40 short. Sue opens the history, where Lane 1's result reads "$40.00 short", and types `short` in Search.
   - Right answer: Lane 1 is listed. Its row has that word, and the search does cover that column, since `40.00` finds it.
   - What happened: "No results", as if nobody had been short. `$40.00` finds nothing either. Nor do `Balanced` and `$890.00`, for a row that shows them. `-40` finds Lane 1, though no row shows that.

2. **A note, a check or a handover doesn't stop a supervisor if it arrives as she saves a correction.**
   - Input: Ann is $40 short. Sue corrects the total to $1,000.00, with a reason, and presses Save. While that's on its way (`:late_request(2s)`), Ann saves the note "I took 40". Ten seconds later Sue presses "Sign off".
   - Right answer: she's stopped once. NOTES.md says "A supervisor who hasn't seen the latest note, total or check is stopped once before checking or signing off". She is stopped if the note comes five seconds before she saves.
   - What happened: the first press signed it off, for good. The note was on the page, but nothing pointed it out. The same happened with no delay, when the note came just before Save. A check by Tom during her save didn't stop her signing off either, and his handover to Cy didn't stop her handing it to Bo.

3. **The record tells events in the wrong order once the server's clock has been set back.**
   - Input: Ann is $40 short at 9:10. The clock is set back five minutes (`move_clock(-5m)`), and Sue corrects the total to $1,000.00.
   - Right answer: the correction is listed after the count. NOTES.md says that corrections "go by the order in which they were saved, whatever the clock said", and the history does mark this one "Corrected after count".
   - What happened: the record lists "sue corrected the expected total to $1,000.00", and below it "ann counted $1,000.00 ($40.00 short)". Two handovers get swapped too: "from bo to cy" is listed above "from ann to bo", so the last one names the wrong cashier.

### For the owner to decide
I tried each of these. README.md or NOTES.md names the first four.
- **Should a recount that balances be marked?** Ann counts $40 short, and is asked to recount only her twenties. She types 42 without counting. The history says "Balanced" with no mark, and $890.00 to deposit, though the bag has $850.00. Only the closing's own record shows that her recount changed.
- **Should she be able to mend a pile that she wasn't asked for?** The drawer is right, with 42 twenties and 10 tens, and Ann types 41 and 11. That looks like one slip of $10, so she isn't asked for the twenties. After a perfect recount she's "$20.00 short", and her deposit list is a twenty too few. Only a supervisor's check puts it right.
- **Should a drawer be handed to someone who has seen its total?** Tom opens the review, is demoted, and is handed the drawer. Or Ann is promoted, her drawer goes to Bo, she reads $1,040.00 on its review, and she's demoted and handed it back. She then balances with no mark. Sue gets no warning either time.
- **Should a canceled count be restarted for the same cashier?** Ann is asked to recount her twenties, Sue cancels and starts it again for her, and she balances at once. The canceled closing is marked, but the new one isn't, and it counts as balanced.
- **Should a count from before a handover be taken once the drawer is back?** Ann sends $800.00 while her page is offline. Sue hands the drawer to Bo, and back. The page reconnects ten seconds later, and that's saved as her first count. Had she not pressed "Send it", she'd have started with empty fields.

### What I tried
- **The built server:** 2,500 random closings, with piles of up to 9,999 and change of up to $2,000, against my own model of the recount and the change. All agreed, the slowest count took 16 ms, and their month's history took 17 ms. Of a count, a handover and a cancellation sent at once, just one was taken in each of 100 races. A repeated request saved once. Strangers and other cashiers were refused. A kill during writes lost none of 913 acknowledged closings, and a data file cut in half stopped it from starting.
- **The page:** odd ways to type pieces and money, in three languages; two tabs, a closed tab and lost replies; Back and a second tab after signing out on a shared device; a session that ends behind a dialog; two managers disabling each other; printing while a note is being quoted; the spreadsheet with odd drawer names; odd months; and a phone's width.
- **Too small to call bugs:** If Bo is disabled just as Sue starts a closing for him, her Cashier field turns blank and red, with no message. "Lane  1", with two spaces, is taken as a name of its own. The built server invites nobody until SMTP is set, which "Putting it online" doesn't say.

## 2027-01-09, a second review, at 081fd84
I looked where the review above didn't, and found one small bug. It loses no count and gets no sum wrong. The code hasn't changed since that review, so its three bugs and five questions still stand. The examples begin as they do there.

### Bugs
1. **Inviting an address again rewrites a name on closings that have ended.**
   - Input: Sue invites Cy at temp@example.com, and he never accepts. She gives him Lane 1 and hands it to Ann, who balances. Sue signs it off. Later she invites Dee at the same address, without deleting Cy's invitation.
   - Right answer: the record still says "sue handed it from Cy to ann". NOTES.md says that a closing "never changes once it's signed off or canceled. Its people's names stay on it", and "No handover is ever changed".
   - What happened: it says "sue handed it from Dee to ann", and Sue got no warning. A canceled closing of Cy's is likewise listed under Dee in the spreadsheet. It keeps Cy's name if his invitation is deleted first, and someone who has accepted can't be renamed this way.

### For the owner to decide
I tried each of these. NOTES.md names the rule behind each.
- **Should a drawer that's counted twice be added up twice?** Ann balances. While that waits for review, Lane 1 is suggested as free, and Sue starts it again for Bo with no warning. He counts the same cash. The history says $1,780.00 of deposits, though there's $890.00. Neither count can be canceled, and neither is marked. If the second is Ann's own, she can read its total on her first sheet.
- **Should a correction of the change be on the record?** During Ann's recount, Sue changes it from $150.00 to $1,000.00, and Ann balances. The deposit falls from $890.00 to $40.00. The record shows the change that was left, but not that it was corrected, or by whom, and there's no mark. A reason that Sue types is dropped without a word, and the next closing of Lane 1 suggests $1,000.00.
- **Should a skipped pile of rolls be recounted?** The drawer is right at $1,080.00, with 42 twenties, 10 tens, 12 fives, 35 ones, 20 quarters and 4 quarter rolls. Ann leaves the rolls empty, and the warning about empty piles doesn't name them. She's asked only for her twenties, and after a perfect recount she's "$40.00 short", with the rolls on neither list. That's one slip, where the question above needs two.
- **Should two people be allowed the same name?** Sue invites a second "ann", with no warning. The Cashier field then offers "ann" and "ann", and the history's filter and the spreadsheet take them for one person, so either can be blamed for the other's shortage. Once they've accepted, nobody can change either name, even to mend a typo.

### What I tried
- **The built server:** 1,000 closings, each with random counts, corrections, handovers, checks, sign-offs and cancellations, against my own model. Every acceptance and refusal agreed, and so did every row of the downloaded spreadsheet, with its marks. I also tried 1,100 invitations, inviting addresses that are taken or outrank the inviter, and restarts with other ADMIN and mail settings.
- **The built page, in Chromium:** a month of 900 closings by 70 cashiers, with its sums and sorting; lists of 17 piles printed to PDF, also in dark mode; the check form's refusals at three window sizes; plain HTTP under a local name; Back and the device's storage after a supervisor signs out; and a slow first load.
- **Scenes:** a full disk, a failing disk, an outage and a power cut as a count is sent; a handover, a cancellation or a change of role behind an open dialog; two corrections that meet a count; a note that comes while the review is hidden; holding Enter down; filters with odd drawer names; suggested amounts in four languages; and random steps on seven screens.
- **Scripts:** slow/free_guesses.sh refuses all eight edits, and `stet release` passes. I couldn't try `--verify`, `stet deploy docker` or out/backup, since this toolchain lacks the tools for them.
- **Too small to call bugs:** Escape or a reload throws away a half-typed check without asking. On a slow first load, piles that are typed before the script comes are cleared, and quoted without their denominations. Searching the history for `Lane 2` also lists other lanes that have a 2 in an amount. Back from a closing clears the history's filters. A history that's left open past the month's end stays on the old month, even when "History" is pressed.
