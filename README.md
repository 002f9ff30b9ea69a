# Cash Drawer Closing Guide

A closing-time app for a grocery. A supervisor enters what each drawer should hold and how much change to leave. The cashier counts it blind, recounts the piles that could explain a difference, and gets lists of what to leave and what to deposit. The supervisor reviews every count and signs it off, and each month's closings can be downloaded as a spreadsheet. NOTES.md has the rules and the open questions.

## Starting it

    ADMIN_NAME=Maria ADMIN_EMAIL=maria@example.com ADMIN_PASSWORD=… stet run --watch

Open http://127.0.0.1:8081, sign in as that manager, and invite cashiers and supervisors under People. With no mail settings, each invitation's link is printed in the terminal. The server also starts with no settings at all, but nobody can sign in until it has a manager. Managers can demote or disable each other. `stet run --watch` and the tests need Node 22.15 or later, and some tests need Chromium.

    stet prove --thorough && stet test --thorough --scripts    # the whole gate
    stet accept                                                # after a saved type changes

## What's proved
These hold for every input. The proofs take Stet's store and sign-in on trust.

- **The change and the deposit add up to the count,** for every denomination. The change is never more than was asked for, and no other choice of the counted pieces comes closer, so it's exact whenever they allow. Every final count is saved with that split (src/change.stet, src/piles.stet).
- **A count that has been sent never changes,** and only the drawer's cashier can send one. A first count is final at once just when it matches, and a recount changes only the piles that were asked for.
- **Until a count is final, the cashier's screen for that drawer gets the same answer whatever total is saved** (src/blindness.stet). Besides the rules, only two functions can read a total. One gives it to the drawer's cashier only once her count is final, and otherwise only to supervisors. The other picks her recount, and answers only her, and only while she has no first count saved. Which piles it picks does depend on the total, as NOTES.md explains.
- **If the drawer holds what it should and she made one slip, that pile is among those picked.** What counts as a slip, which other piles are picked, and that she's then shown that list, are only tested.
- **Only a supervisor who isn't its cashier starts, signs off or cancels a closing, or enters its total.** Earlier totals are kept. Only a final count is signed off, with a note if it's off, and it can't be canceled. A closing is never deleted, and never changes once it has ended.

The rules about saved data are proved for every mutation, and also checked on each write (src/state.stet, src/closing_rules.stet).

## What's only tested
- Everything on the page, including the history's totals and the spreadsheet.
- That no other reply gives a total away. A test plays a closing with two different totals, and compares what a cashier is sent by every route but the recount, which makes her count final.
- That a valid count is accepted, that the numbers which are saved are the ones that were entered, and what each denomination is worth.
- Which pieces are preferred as change, that a drawer has one count under way, and that only cashiers are given drawers.
- Accounts and roles, and what happens with stale screens, races, lost replies and restarts.

## Finding your way
src/ is the server, site/ is the page, and share/ has the money types that both use. Start at src/closing.stet, then read src/access.stet for who may see what, src/counting.stet for the cashier's side and src/review.stet for the supervisor's.

The page uses Stet's look, data_table, dialog, toasts, combobox, relative_time, avatar and icons. The count form and the two tick lists are form fields, so they aren't data tables: data_table's grid edits one cell at a time, and a cashier needs large fields that are always open.

## Putting it online
Stet's pages are experimental, and `stet doc KNOWN.pages` lists their known bugs.

For a hosting service, run `stet release --verify --target x86_64-linux-gnu` and then `stet deploy docker`, which adds a Dockerfile and out/backup. Ship everything in out/, and give it these settings. `stet doc DEPLOY BACKUPS` has the rest.
- HOST=0.0.0.0 serves other machines, and PORT is 8080 by default. HOSTS lists the names that people call it by, separated by commas, such as closing.example.com or a router's nas.lan or nas.fritz.box. The server refuses any other, apart from an address or a local name such as localhost.
- STET_BEHIND_PROXY=https says that a proxy in front of it handles TLS. With no proxy, as on a local network, set it to `none`. Passwords and cookies then travel unencrypted.
- DATA is the folder that it saves in, which has to be on a disk that lasts. After the first start, set DATA_THERE=1, so that it won't start empty if that disk is missing. Back it up with `out/backup --from FOLDER --to NEW_FOLDER`, and never with cp.
- ADMIN_EMAIL and ADMIN_PASSWORD add a manager, and ADMIN_NAME names them. Use an address that's yours, since its mail can reset the password. If no manager can sign in, a new address adds another.
- SMTP is the mail relay's HOST:PORT, and SMTP_LOGIN is user:password@HOST if it needs a login. MAIL_FROM is the sender's address, and SITE_URL is where a mail's links lead.
