// What the server saves, and the rules that it follows. Rows are held in memory, and each change is
// synced to a log on disk before the reply is sent.
import server/members
import server/private_rows { Private }
import server/saved_state
import server/saved_state { Tx }
import server/store
import ../share/drawers { drawer_key }
import ./closing { Closing, Expected }
import ./closing_rules {
  Author, counts_each_note, explains_late_total, is_checked_split_right, is_handover,
  is_kept_from_its_authors, is_note_in_time, is_order_changed, is_properly_checked,
  is_properly_ended, is_properly_entered, is_properly_handed_over, is_properly_started,
  is_recounted_if_off, is_split_right, keeps_checks, keeps_counts, keeps_order, only_cashier_counts,
  only_supervisor_sets_change, records_who_corrects_change, recounts_only_what_was_asked,
}
import ./roles { Role }

// A form shows the message that follows each `where`.
pub type UserName = Text
  where not it.is_blank() and it.char_count() <= 100, "Enter a name of up to 100 characters."

pub data ClosingIndexes {
  cashier: store.Index<Text>,
  started: store.Index<Moment>,
  unfinished: store.Index<Moment>,  // by when it was started, until it's signed off or canceled
  under_way: store.Index<Text>,     // by the drawer's name, while it's being counted
  to_count: store.Index<Text>,      // by its cashier, for as long
  to_review: store.Index<Text>,     // by the drawer's name, while its count waits for review
}

pub ClosingIndexes is store.Indexes<Text, Closing> {
  fn add_keys(edit self, _id: Text, closing: Closing) {
    @cashier.add(closing.cashier_id)
    @started.add(closing.started.at)
    if closing.ending is none { @unfinished.add(closing.started.at) }
    if closing.stage().is_under_way() {
      @under_way.add(drawer_key(closing.drawer))
      @to_count.add(closing.cashier_id)
    }

    if closing.stage() is :to_review { @to_review.add(drawer_key(closing.drawer)) }
  }
}

pub type State {
  // By user id. Show these to others, and not email addresses.
  pub names: store.Table<Text, UserName> = store.Table(),

  // By an id that sorts in the order that they were started.
  pub closings: store.Table<Text, Closing, store.InMemory, ClosingIndexes> = store.Table(),

  // By the closing's id, which is also the row's owner. Only access.stet can look inside one.
  pub expected: store.Table<Text, Private<Expected>> = store.Table(),
}

pub State is store.Tables

// This reads every closing, so only ask when a name is about to change.
pub fn State.is_on_a_closing(self, person_id: Str) -> Bool {
  claim result == any id: Text { @closings.row(id)?.mentions(person_id) == true }

  @closings.all().values().any(closing => closing.mentions(person_id))
}

pub const database = saved_state.Database<State>.new()

// Users sign in with an email address that they've shown is theirs. Their session is in a cookie.
pub const store_options: saved_state.Options = saved_state.Options {
  members: members.Options {
    token_transport: :cookie,
    names: :confirmed_emails,
    // So that a manager who leaves can be removed by another.
    top_role: Role.manager.rank(),
  },
}

pub State is saved_state.Stored {
  keeps_members = true
  keeps_jobs = true
  staff_role = Role.supervisor.rank()  // The lowest rank for an export that takes `Staff`.

  // This runs after every change. If a rule is broken, nothing is saved.
  fn rules(before: State, after: State, edit tx: Tx) {
    State { names: _, closings: _, expected: _ } = after  // A new table needs rules too.
    write = Write { before, after }
    author = Author { id: tx.user_id, is_supervisor: tx.role >= Role.supervisor.rank() }
    rules_for_names(edit tx, write, author)
    rules_for_starting(edit tx, write, author)
    rules_for_amounts(edit tx, write, author)
    rules_for_handovers(edit tx, write, author)
    rules_for_counts(edit tx, write, author)
    rules_for_her_note(edit tx, write)
    rules_for_checks(edit tx, write, author)
    rules_for_ending(edit tx, write, author)

    // Whatever its subject, an event goes in its closing's order. Keep a rule in here, since the
    // prover only passes those above on to the mutations if this has a `proved require` too.
    in_order = tx.keeps_rule(
      "each of a closing's events is put in its order as it happens",
      write.each_closing(
        (id, was, now) => keeps_order(was, now, before.opened(id), after.opened(id))
      ),
    )
    proved require in_order

    // The rule above only sees a closing whose own row changed, and a total is in another table.
    total_in_order = tx.keeps_rule(
      "a total is never entered without being put in its closing's order",
      write.each_total(
        (id, _, _) => is_order_changed(before.closings.get(id), after.closings.get(id))
      ),
    )
    proved require total_in_order
  }
}

// ## The rules, by subject
// Each is a sentence, and a test of every row that changed. closing_rules.stet has the tests.

fn rules_for_names(edit tx: Tx, write: Write, author: Author) {
  tx.guard_rule(
    "only a supervisor can set someone else's name",
    write.each_name((id, _, _) => id == author.id) or author.is_supervisor,
  )

  keeps_names = tx.keeps_rule(
    "a name is never removed, since a closing has only the ids of its people",
    write.each_name((_, _, now) => now is not none),
  )
  proved require keeps_names

  keeps_shown_names = tx.keeps_rule(
    "a name never changes once a closing shows it",
    write.each_name(
      (id, was, now) => was is none or now == was or not write.before.is_on_a_closing(id)
    ),
  )
  proved require keeps_shown_names
}

fn rules_for_starting(edit tx: Tx, write: Write, author: Author) {
  properly_started = tx.keeps_rule(
    "a supervisor starts a closing for someone else, and it's never renamed or deleted",
    write.each_closing((_, was, now) => is_properly_started(was, now, author)),
  )
  proved require properly_started

  has_total = tx.keeps_rule(
    "a closing is started with its total",
    write.each_closing((id, was, _) => was is not none or write.after.expected.has(id)),
  )
  proved require has_total

  // A unique index would refuse what an earlier build saved, such as both "Lane 2" and "Lane  2".
  one_under_way = tx.keeps_rule(
    "a drawer isn't started while it's being counted",
    write.each_closing((_, was, now) => was is not none or write.is_counted_once(now)),
  )
  proved require one_under_way
}

fn rules_for_amounts(edit tx: Tx, write: Write, author: Author) {
  properly_entered = tx.keeps_rule(
    "only a supervisor enters the total of an unfinished closing, and earlier totals are kept",
    write.each_total((id, was, now) => is_properly_entered(was, now, write.closing(id), author)),
  )
  proved require properly_entered

  explains_late = tx.keeps_rule(
    "once a count has been sent, a correction of its total says so, and has a reason",
    write.each_total((id, _, now) => explains_late_total(now, write.closing(id))),
  )
  proved require explains_late

  supervisor_sets_change = tx.keeps_rule(
    "only a supervisor who isn't its cashier says how much change to leave",
    write.each_closing((_, was, now) => only_supervisor_sets_change(was, now, author)),
  )
  proved require supervisor_sets_change

  records_corrector = tx.keeps_rule(
    "whoever corrects the change stays on record",
    write.each_closing((_, was, now) => records_who_corrects_change(was, now, author)),
  )
  proved require records_corrector
}

fn rules_for_handovers(edit tx: Tx, write: Write, author: Author) {
  properly_handed_over = tx.keeps_rule(
    "only a supervisor hands a drawer over, before it's counted, and that stays on record",
    write.each_closing((_, was, now) => is_properly_handed_over(was, now, author)),
  )
  proved require properly_handed_over

  handover_keeps_total = tx.keeps_rule(
    "a handover never changes a drawer's total",
    write.each_closing((id, was, now) => not is_handover(was, now) or write.keeps_total(id)),
  )
  proved require handover_keeps_total

  kept_from_authors = tx.keeps_rule(
    "a drawer is never handed to someone who entered its total or its change",
    write.each_closing((id, was, now) => is_kept_from_its_authors(was, now, write.totals(id))),
  )
  proved require kept_from_authors
}

fn rules_for_counts(edit tx: Tx, write: Write, author: Author) {
  by_its_cashier = tx.keeps_rule(
    "only a drawer's cashier enters its counts and her note",
    write.each_closing((_, was, now) => only_cashier_counts(was, now, author)),
  )
  proved require by_its_cashier

  counts_kept = tx.keeps_rule(
    "a count never changes once it's sent",
    write.each_closing((_, was, now) => keeps_counts(was, now)),
  )
  proved require counts_kept

  recounted_if_off = tx.keeps_rule(
    "a first count is final if it matches, and otherwise the piles that could explain it are recounted",
    write.each_closing((id, was, now) => is_recounted_if_off(was, now, write.totals(id))),
  )
  proved require recounted_if_off

  recounts_as_asked = tx.keeps_rule(
    "a recount changes only the denominations that were asked for",
    write.each_closing((_, was, now) => recounts_only_what_was_asked(was, now)),
  )
  proved require recounts_as_asked

  split_right = tx.keeps_rule(
    "the deposit and the change add up to the count, and the change is the closest there is",
    write.each_closing((_, was, now) => is_split_right(was, now)),
  )
  proved require split_right
}

fn rules_for_her_note(edit tx: Tx, write: Write) {
  note_in_time = tx.keeps_rule(
    "her note is only written while her count is waiting for review",
    write.each_closing((_, was, now) => is_note_in_time(was, now)),
  )
  proved require note_in_time

  note_counted = tx.keeps_rule(
    "every change to her note is counted, so that a supervisor can't miss one",
    write.each_closing((_, was, now) => counts_each_note(was, now)),
  )
  proved require note_counted
}

fn rules_for_checks(edit tx: Tx, write: Write, author: Author) {
  checks_kept = tx.keeps_rule(
    "a check is never changed or removed",
    write.each_closing((_, was, now) => keeps_checks(was, now)),
  )
  proved require checks_kept

  properly_checked = tx.keeps_rule(
    "only a supervisor who isn't its cashier checks a final count, with a reason if a pile changes",
    write.each_closing((_, was, now) => is_properly_checked(was, now, author)),
  )
  proved require properly_checked

  checked_split_right = tx.keeps_rule(
    "a check's lists add up to the checked count, and the change only moves if it has to",
    write.each_closing((_, was, now) => is_checked_split_right(was, now)),
  )
  proved require checked_split_right
}

fn rules_for_ending(edit tx: Tx, write: Write, author: Author) {
  properly_ended = tx.keeps_rule(
    "a supervisor ends a closing for good, and explains any difference",
    write.each_closing((id, was, now) => is_properly_ended(was, now, author, write.totals(id))),
  )
  proved require properly_ended
}

// ## What the rules are written with

// The tables on each side of one transaction.
type Write { before: read State, after: read State }

// These say whether the test holds of each row that changed, given its key and how it was and is.
fn Write.each_name(self, test: fn(Text, UserName?, UserName?) -> Bool) -> Bool {
  @after.names.all_changes(@before.names, test)
}

fn Write.each_closing(self, test: fn(Text, Closing?, Closing?) -> Bool) -> Bool {
  @after.closings.all_changes(@before.closings, test)
}

fn Write.each_total(self, test: fn(Text, Expected?, Expected?) -> Bool) -> Bool {
  @after.expected.all_changes(
    @before.expected,
    (id, was, now) => test(id, unsealed(id, was), unsealed(id, now)),
  )
}

// A closing and its totals as they're about to be saved.
fn Write.closing(self, id: Str) -> Closing? { @after.closings.get(id) }

fn Write.totals(self, id: Str) -> Expected? { @after.opened(id) }

fn Write.keeps_total(self, id: Str) -> Bool { @after.expected.get(id) == @before.expected.get(id) }

// Whether no other closing of its drawer is being counted.
fn Write.is_counted_once(self, now: Closing?) -> Bool {
  closing = now else return true
  @after.closings.count_by(it => it.under_way, drawer_key(closing.drawer)) <= 1
}

// Only the rules may call these two. main.stet's claims refuse any export that reaches them.
fn State.opened(self, id: Str) -> Expected? {
  try @expected.read(id, row => copy unsealed(id, row))
}

fn unsealed(id: Str, row: Private<Expected>?) -> read Expected? {
  row?.read(private_rows.read_as(id))
}
