# Cash Drawer Closing Guide

A closing-time app for a grocery. A supervisor enters what each drawer should hold and how much change to leave. The cashier counts it blind, recounts the piles that could explain a difference, and gets lists of what to leave and what to deposit. Until a count is sent, the supervisor can hand the drawer to another cashier. She reviews every count, may check the cash herself, and signs it off, and each month's closings can be downloaded as a spreadsheet. The history marks any that were corrected or canceled after their count, or changed by a check. NOTES.md has the rules.

A lane may close twice a day, so a drawer can be started while its last count waits for review. The supervisor is stopped once, and told of that count. If she goes ahead, both counts are added up in the history, even if they're of the same cash, and neither can be canceled once it's final.

The recount may not ask for rolls of coins that the cashier skipped, since many drawers have none. A drawer that's right can then end up short. A supervisor's check of those rolls puts this right.

## Starting it

    ADMIN_NAME=Maria ADMIN_EMAIL=maria@example.com ADMIN_PASSWORD=… stet run --watch

Open http://127.0.0.1:8081, sign in as that manager, and invite cashiers and supervisors under People. With no mail settings, `stet run` prints each invitation's link in the terminal. The built server invites nobody until its mail is set up, as "Putting it online" describes. The server also starts with no settings at all, but nobody can sign in until it has a manager. Managers can demote or disable each other. `stet run --watch` and the tests need Node 22.15 or later, and some tests need Chromium.

    stet prove --thorough && stet test --thorough --scripts    # the whole gate
    stet accept                                                # after a saved type changes
    slow/free_guesses.sh                                       # after main.stet's claims change

## What's proved
These hold for every input. They're about the server and not the page, and take Stet's store and sign-in on trust. They say nothing of a call that panics, unless that's mentioned. "She" is the cashier. A closing's "checked count" is her final count, with any piles that a supervisor has checked in place of hers.

- **The numbers that are saved are the ones she sent.** A count or a recount is accepted just when it's her drawer and that step is due. A recount replaces the piles that were asked for, and no others. Her list has only her own drawers, and her sheet gives the lists that were saved with her count (src/counting.stet).
- **Her change and deposit add up to what she sent,** for every denomination. The change is never more than was asked for, and no other choice of the counted pieces comes closer, so it's exact whenever they allow. That's proved from her count through to her sheet (src/from_count_to_lists.stet, src/change.stet).
- **A count that has been sent never changes,** and only the drawer's cashier can send one. A first count is final at once just when it matches.
- **She's asked to recount just the piles that could explain the difference:** those where one slip would, or else two, or else the whole drawer. A slip is a miscount, swapped digits or a skipped pile, as src/slips.stet defines them. If the drawer holds what it should and she made one slip, that pile is asked for. If she made two, both are, unless they look like one slip or none (src/recount.stet).
- **She gets one guess at a closing's total.** She only learns what to recount by sending her first count, and that count is then always saved: the server can't refuse, panic or roll back afterward (src/main.stet, src/counting.stet). A closing that's canceled and started again gives her another guess. "Free guesses", below, says what keeps new code to that.
- **Until her count is final, the piles to recount are all that the server tells her of the total.** Whatever the total is, her calls get the same replies and save the same things, apart from those piles. That holds even if she's promoted or the closing is canceled (src/blindness.stet). The compiler checks that no call outside that proof can read a total. The proof has three limits:
  - **The recount is a hint.** It tells her that she's off, and often by exactly how much. For one ordinary drawer, 15 of the 27 lists that a single slip can bring fit just one such difference.
  - It holds only while the drawer is hers. A supervisor who has seen the total can be demoted, and then handed that drawer.
  - It doesn't cover how long a reply takes, or what a supervisor tells her.
- **Someone who has a drawer to count is shown nobody else's total,** even once she's promoted. So she can't read hers in a closing that it replaced (src/access.stet).
- **Only a supervisor who isn't its cashier starts, signs off or cancels a closing, or enters its total or its change.** A closing starts with the amounts that were entered, and earlier totals are kept.
- **A drawer isn't started while it's being counted** (src/state.stet). Which names are one drawer's is only tested (share/drawers.stet).
- **A drawer whose count waits for review is only started again by a request that names every such count.** The list that a supervisor is sent has just those counts, each with its cashier and its time (src/board.stet). That her page names only the ones that it has stopped her for and shown her is only tested.
- **Only a final count is signed off,** with a note if its checked count is off. It's refused unless the supervisor's page has the latest total, check and cashier's note.
- **A sign-off or a check is refused if someone else has added a note, a total or a check since the review that it rests on,** even one that was put back. The request says how many of those there were, and that number stays the same just when all that's been added is the supervisor's own (src/review.stet, src/closing.stet). It's only tested that her page sends the number from when she opened the review or was last stopped.
- **A closing is never deleted, and never changes once it has ended.** A final count can't be canceled, and canceling any other closing needs a reason.
- **Nobody's name is ever removed, or changed once they have or had a drawer,** or have started, handed over, checked or ended a closing (src/state.stet). Someone who has only corrected one has accepted their invitation, so Stet's sign-in refuses to invite them again. What a refused invitation says, and that it sends no mail, is only tested.
- **A handover changes a closing's cashier and nothing else,** so its total, its change, its name and its starting time stay as they were. Only a supervisor who may review the closing makes one, while it has no count and isn't canceled, and only from a page that has the latest handover. It goes to the person who was chosen, and never to one who entered or corrected its total. Keeping it from someone who corrected only its change is only tested. No closing changes cashier without a handover that says from whom, to whom and by whom, and none is ever changed or removed (src/review.stet, src/closing_rules.stet).
- **Once a count has been sent, its total is never corrected without a reason** that isn't blank. The reason that's saved is the one that was given, and it stays on record.
- **A check changes nothing that the cashier sent or was given, and is never changed or removed.** Only a supervisor who isn't its cashier adds one, while the closing waits for review, and only from a page that has the latest check. It has at least one pile, and saves the piles and the reason that were sent. It replaces those piles of the checked count and no others, and changes none without a reason that isn't blank (src/review.stet, src/closing.stet).
- **After a check, the change and the deposit add up to the checked count,** for every denomination. The change is never more than was asked for, and no other choice of those pieces comes closer. The change that's already set aside stays if it still meets that rule, and is otherwise chosen as for a new count (src/review.stet, src/change.stet).
- **After a check, her sheet has the checked total, and just the piles that now differ from hers.** It says that her lists are replaced just when a pile or a list differs (src/check_report.stet).
- **The history never leaves a mark off a closing that it lists** (src/history.stet, src/summaries.stet, src/closing.stet). It's only tested that "Corrected after count" and "Changed by check" never appear without cause, and that someone who may not see other people's totals is refused the history.
  - "Corrected after count" is on every final count whose total was corrected after its first count, with the total that the first such correction replaced. Putting the total back changes neither.
  - "Canceled after count" is on just the closings that were canceled with a first count in.
  - "Changed by check" is on every closing where a check changed a pile, even if a later one put it back, with the cashier's own final total. Without that mark, the checked count is hers, pile for pile.
- **Each total, handover, count, check and ending is saved in the order that it happened,** whatever the clock says, and the record is sent in that order (src/closing_rules.stet, src/review.stet). Drawing it in that order is only tested, and so is placing the events that an earlier build saved (src/record_order.stet).
- **A supervisor reviews what was saved.** The record has both counts, the checked count and its lists, every total and check with its reason, and every handover with its people and its time. A closing's result and deposit are worked out from its checked count and its total (src/review.stet, src/summaries.stet). That the board and the history list those figures unchanged is only tested.

The rules about saved data are proved for every mutation, and also checked on each write (src/state.stet, src/closing_rules.stet). They're about changes, so they don't look back at rows that an earlier release saved.

## Free guesses
New code could let a cashier try totals without sending a count. The gate refuses these ways, under any name and in any file, and slow/free_guesses.sh plants each to show that it does.
- **Calling `count`, her sheet or a review on a copy of the data.** The compiler keeps those calls to counting.stet, board.stet, history.stet and review.stet. A test fails until each export there has a case in src/blindness.stet, whose proof is refused if its reply or the rows that it saves depend on her total. The board's `cashiers`, `free_drawers`, `waiting_counts` and `start` have no case, and the compiler keeps them from opening a total.
- **Comparing the sealed total with a guess.** Only `board.start` and `review.correct` may seal one, so nothing else has a guess to compare.
- **Trying a count against the saved rules.** Nothing may skip their proof.

These still aren't caught, unless the test with two totals happens to see them:
- Code inside `board.start` that compares a sealed total, or copies the one that was entered somewhere that she can read.
- An export that tells her by a panic, by how long it takes, or by something outside the three tables, such as a mail or her account.
- Code that reads the data folder's files, which aren't encrypted, or measures a sealed row without opening it.
- An edit to the checks themselves, such as a new exception in src/main.stet, or a case in src/blindness.stet that doesn't make its call.

## What's checked at run time
That only a supervisor can set someone else's name is checked on each write and tested, but isn't proved.

## What's only tested
- Everything on the page: that each field is sent under its own denomination, that the lists are drawn and printed as they came, that a supervisor is stopped just once for what others have done, however close to a save of hers, and keeps her typing, that a drawer which is handed over starts with empty fields, that the check form's buttons stay in view, the history's totals, its marks, search and filters, and the spreadsheet.
- That a cashier never sees a check's reason, or a correction's once her count is final, by tests with two reasons.
- Whose name is shown with a check, and that a check which agrees needs no reason.
- That a correction before the count, or of the change alone, needs no reason and leaves no mark.
- That closings saved before there were reasons still open and get their marks, on files that the earlier build wrote. Their corrections have only a time to go by, so one can be marked wrongly if it tied with the count or the clock was set back between them.
- That closings saved before there were checks or handovers still open, and can be checked or handed over, on files that the earlier builds wrote.
- That closings saved before their order was kept still open and take new steps, and that two which were being counted under names that differ only in spaces can both be counted, on files that the earlier build wrote.
- That a drawer which is handed over is listed once, under its new cashier, that its old cashier is told, and that a missed handover stops a cancellation.
- What each denomination is worth, adding up a count, and that a drawer in its recount is still one that she has to count. The proofs use the same code for those.
- That no route gives a total away. A test plays a closing with two different totals, and compares all that a cashier is sent. It does so before her count and during her recount, with and without a promotion, and with and without a cancellation whose reason names the total. It leaves out a recount that's accepted, which makes her count final. It finds a new route by itself, but skips one that takes a count, with only a note, until a call is added to it.
- That a supervisor's valid changes are accepted, that a correction saves what was typed, and that only cashiers who work here are given or handed drawers.
- That no closing is missing from her list, the board or the history, and the explanations that a supervisor is shown.
- Which pieces are preferred as change.
- That no request gets a 500, by a search with generated requests. It doesn't manage to save a check or a handover, sign off, cancel, withdraw an invitation or set a password.
- Accounts and roles, and what happens with stale screens, races, lost replies and restarts. Each race is tried in about ten orders.

## Finding your way
src/ is the server, site/ is the page, and share/ has what both use, such as the money types. Start at src/closing.stet, then read src/access.stet for who may see what, src/counting.stet for the cashier's side and src/review.stet for the supervisor's.

The page uses Stet's look, data_table, dialog, toasts, combobox, relative_time, avatar and icons. The count and check forms and the two tick lists are form fields, so they aren't data tables: data_table's grid edits one cell at a time, and a cashier needs large fields that are always open. A cashier is chosen from a plain select and not a combobox, since a store has too few to search.

## Putting it online
Stet's pages are experimental, and `stet doc KNOWN.pages` lists their known bugs. An earlier build refuses what this one saves, so back up before you upgrade.

For a hosting service, run `stet release --verify --target x86_64-linux-gnu` and then `stet deploy docker`, which adds a Dockerfile and out/backup. Ship everything in out/, and give it these settings. `stet doc DEPLOY BACKUPS` has the rest.
- HOST=0.0.0.0 serves other machines, and PORT is 8080 by default. HOSTS lists the names that people call it by, separated by commas, such as closing.example.com or a router's nas.lan or nas.fritz.box. The server refuses any other, apart from an address or a local name such as localhost.
- STET_BEHIND_PROXY=https says that a proxy in front of it handles TLS. With no proxy, as on a local network, set it to `none`. Passwords and cookies then travel unencrypted.
- DATA is the folder that it saves in, which has to be on a disk that lasts. After the first start, set DATA_THERE=1, so that it won't start empty if that disk is missing. Back it up with `out/backup --from FOLDER --to NEW_FOLDER`, and never with cp.
- ADMIN_EMAIL and ADMIN_PASSWORD add a manager, and ADMIN_NAME names them. Use an address that's yours, since its mail can reset the password. If no manager can sign in, a new address adds another.
- SMTP is the mail relay's HOST:PORT, and SMTP_LOGIN is user:password@HOST if it needs a login. MAIL_FROM is the sender's address, and SITE_URL is where a mail's links lead. Until SMTP, MAIL_FROM and SITE_URL are set, the server invites nobody and resets no password.
