# Cash Drawer Closing Guide

This is a web app for closing a grocery's cash drawers. A supervisor enters what a drawer should hold, and how much change to leave for tomorrow. The cashier counts the drawer without seeing that total, recounts any piles that could explain a difference, and gets lists of what to leave and what to deposit. The supervisor then reviews the count and signs it off.

A supervisor can also correct the amounts, hand a drawer to another cashier, check the cash, or cancel a closing. The history adds up each month, and can be downloaded as a spreadsheet. It marks any closing that was corrected or canceled after its count, or changed by a check. NOTES.md has the rest of the rules.

## A first closing
You need Stet, and Node 22.15 or later. In this folder, start the server with its first manager, who can do all that a supervisor can:

    ADMIN_NAME=Maria ADMIN_EMAIL=maria@example.com ADMIN_PASSWORD=lane-one-at-nine stet run

1. **Sign in.** Once the terminal says "ready 8080", open http://127.0.0.1:8080, and sign in as `maria@example.com` with the password `lane-one-at-nine`.
2. **Invite a cashier.** Under People, enter the name `Ann` and the address `ann@example.com`, and press "Invite". No mail is set up, so the terminal prints the invitation's link.
3. **Accept as Ann.** Open that link in a private window, so that Maria stays signed in. Choose a password, such as `twenties-and-tens`, press "Sign in with it", and sign in as `ann@example.com`.
4. **Start the closing as Maria.** Under Closings, press "Start a closing". Enter the drawer `Lane 1`, the cashier Ann, an expected total of `1,040.00` and `150.00` of change. Press "Start".
5. **Count as Ann.** Press "Count Lane 1", and type these numbers, leaving the other fields empty. The drawer really has 42 twenties, so this swaps two digits. Press "Finish count", and then "Send it".

   | $20 bills | $10 bills | $5 bills | $1 bills | Quarters |
   |-|-|-|-|-|
   | 24 | 10 | 12 | 35 | 20 |

6. **Recount as Ann.** The app asks for just the $20 bills. Type `42`, and press "Finish recount" and "Send it". The count is now final, and Ann sees "Balanced" with these lists:

   | Leave in the drawer: $150.00 | Deposit: $890.00 |
   |-|-|
   | $10 bills × 5 | $20 bills × 42 |
   | $5 bills × 12 | $10 bills × 5 |
   | $1 bills × 35 | |
   | Quarters × 20 | |

7. **Sign off as Maria.** Lane 1 is now under "Waiting for review". Open it to see both counts, and press "Sign off". History then lists it as "Signed off" and "Balanced", with a deposit of $890.00.

Press Ctrl-C to stop the server. What it saved stays in the folder data/.

## Limits to know about
- **A recount is a hint.** It tells the cashier that the count is off, and often by exactly how much. A closing that's canceled and started again gives the cashier another guess.
- **A recount can miss a wrong pile,** such as skipped rolls of coins, or two slips that look like one. A drawer that's right can then end up short or over, until a supervisor checks that pile.
- **A supervisor who has seen a total can be demoted,** and then be given that drawer to count.
- **The same cash can be added up twice.** A lane may close twice a day, so after one warning a supervisor can start a drawer whose last count waits for review. Neither count can be canceled once it's final.
- **Only their names tell cashiers apart,** so invite two who share a first name by their full names.
- **It's for one store, in US dollars.** It takes up to 9,999 pieces of a denomination, $1,000,000 expected and $2,000 of change.

## What's proved
These hold on the server, for every input. The proofs take Stet's store and sign-in on trust, and don't cover the page, a call that panics, or what an earlier release saved.

**Counting**
- Only a drawer's cashier can count it. The numbers that are saved are the ones that were sent, and they never change.
- A first count is final just when it matches. Otherwise the cashier recounts just the piles where one slip could explain the difference, or else two slips, or else the whole drawer.
- The cashier gets one guess at a closing's total, since the server only says what to recount by saving the first count.
- Until the count is final, those piles are all that the server's replies tell the cashier of the total, even after a promotion or a cancellation. That only holds while the drawer is theirs, and doesn't cover how long a reply takes.
- Someone who has a drawer to count is shown nobody else's total.

**The change and the deposit**
- For every denomination, the change and the deposit add up to the count, before and after a check.
- The change is never more than was asked for, and it's exact whenever the pieces allow.

**Supervising**
- Only a supervisor who isn't its cashier starts, corrects, hands over, checks, cancels or signs off a closing.
- A drawer isn't started while it's being counted. If a count of it waits for review, the request has to name that count.
- A handover changes only the cashier, comes before any count, and never goes to someone who entered the total.
- A check replaces only the piles that it names, and changes nothing that the cashier sent or was given.
- It takes a written reason to correct a total after its count, change a pile by a check, cancel a closing, or sign off a difference.
- Only a final count is signed off, and a final count can't be canceled.
- A check or a sign-off is refused if someone else has added a note, a total or a check since the review that it was sent with.

**The record**
- A closing is never deleted, and never changes once it has ended. No total, handover or check is ever changed or removed, and they're saved in the order that they happened.
- Nobody's name changes once they've had a drawer, or have started, handed over, checked or ended a closing.
- The review is sent the counts, totals, checks and handovers that were saved.
- The history never leaves a mark off a closing that it lists.

## What's only tested
- **The whole page** is only tested. That includes sending each field under its own denomination, showing and printing the lists, stopping a supervisor just once, and the history's sums, search and spreadsheet.
- **What the proofs build on** is only tested: what each denomination is worth, adding up a count, which names are the same drawer, and who still has a drawer to count.
- **Tests show that valid work goes through.** A supervisor's valid changes are saved as they were typed, no closing is missing from a list or marked without cause, and the lists show the right figures and names.
- **Tests cover the other refusals.** A cashier never sees a supervisor's reasons. A drawer only goes to a cashier who works here, and never to one who corrected its change. A missed handover stops a cancellation. Someone who has a drawer to count is refused the history.
- **The choice of pieces for the change** is only tested, and so are the possible slips that a supervisor is shown.
- **Data from earlier builds** is tested on files that they wrote. Their corrections may have only a time to go by, so one can be misplaced or marked wrongly if the times tie or the clock was set back.
- **Accounts, roles, lost replies, restarts and races** are only tested, with each race in about ten orders. That only a supervisor sets someone else's name is also checked on every write.
- **Generated requests** look for a crash, or for a route that gives a total away. They don't reach every action.

## Working on it
src/ is the server, site/ is the page, and share/ has what both use. Start at src/closing.stet, then read src/access.stet for who may see what, src/counting.stet for the cashier's side and src/review.stet for the supervisor's. AGENTS.md says what to watch for. Some tests need Chromium.

    stet run --watch                                           # serves on port 8081, and follows edits
    stet prove --thorough && stet test --thorough --scripts    # the whole gate
    stet accept                                                # after a saved type changes
    slow/free_guesses.sh                                       # after main.stet's claims change

The gate refuses eight known ways for new code to give a cashier free guesses at a total. slow/free_guesses.sh plants each one to show that, and lists the ways that aren't caught.

The page uses Stet's look, data_table, dialog, toasts, combobox, relative_time, avatar and icons. The count and check forms and the two tick lists are form fields, so they aren't data tables: data_table's grid edits one cell at a time, and a cashier needs large fields that are always open. A cashier is chosen from a plain select and not a combobox, since a store has too few to search.

## Putting it online
Stet's pages are experimental, and `stet doc KNOWN.pages` lists their known bugs. An earlier build may refuse what this one saves, so back up before you upgrade.

For a hosting service, run `stet release --verify --target x86_64-linux-gnu` and then `stet deploy docker`, which adds a Dockerfile and out/backup. Ship everything in out/, and give it these settings. `stet doc DEPLOY BACKUPS` has the rest.
- HOST=0.0.0.0 serves other machines, and PORT is 8080 by default. HOSTS lists the names that people call it by, separated by commas, such as closing.example.com or a router's nas.lan or nas.fritz.box. The server refuses any other, apart from an address or a local name such as localhost.
- STET_BEHIND_PROXY=https says that a proxy in front of it handles TLS. With no proxy, as on a local network, set it to `none`. Passwords and cookies then travel unencrypted.
- DATA is the folder that it saves in, which has to be on a disk that lasts. Its files aren't encrypted. After the first start, set DATA_THERE=1, so that it won't start empty if that disk is missing. Back it up with `out/backup --from FOLDER --to NEW_FOLDER`, and never with cp.
- ADMIN_EMAIL and ADMIN_PASSWORD add a manager, and ADMIN_NAME names them. Nobody can sign in until there is one. Use an address that's yours, since its mail can reset the password. If no manager can sign in, a new address adds another.
- SMTP is the mail relay's HOST:PORT, and SMTP_LOGIN is user:password@HOST if it needs a login. MAIL_FROM is the sender's address, and SITE_URL is where a mail's links lead. Until SMTP, MAIL_FROM and SITE_URL are set, the server invites nobody and resets no password.
