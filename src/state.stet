// What the server saves, and the rules that it follows. Rows are held in memory, and each change is
// synced to a log on disk before the reply is sent.
import server/members
import server/private_rows { Private }
import server/saved_state
import server/store
import ../share/drawers { drawer_key }
import ./closing { Closing, Expected }
import ./closing_rules { Author }
import ./roles { Role }

// A form shows the message that follows each `where`.
pub type UserName = Text
  where not it.is_blank() and it.char_count() <= 100, "Enter a name of up to 100 characters."

pub data ClosingIndexes {
  cashier: store.Index<Text>,
  started: store.Index<Moment>,
  unfinished: store.Index<Moment>,  // by when it was started, until it's signed off or canceled
  under_way: store.Index<Text>,     // by the drawer's name, while it's being counted
  to_count: store.Index<Text>,      // by its cashier, for as long
  to_review: store.Index<Text>,     // by the drawer's name, while its count waits for review
}

pub ClosingIndexes is store.Indexes<Text, Closing> {
  fn add_keys(edit self, _id: Text, closing: Closing) {
    @cashier.add(closing.cashier_id)
    @started.add(closing.started.at)
    if closing.ending is none { @unfinished.add(closing.started.at) }
    if closing.stage().is_under_way() {
      @under_way.add(drawer_key(closing.drawer))
      @to_count.add(closing.cashier_id)
    }

    if closing.stage() is :to_review { @to_review.add(drawer_key(closing.drawer)) }
  }
}

pub type State {
  // By user id. Show these to others, and not email addresses.
  pub names: store.Table<Text, UserName> = store.Table(),

  // By an id that sorts in the order that they were started.
  pub closings: store.Table<Text, Closing, store.InMemory, ClosingIndexes> = store.Table(),

  // By the closing's id, which is also the row's owner. Only access.stet can look inside one.
  pub expected: store.Table<Text, Private<Expected>> = store.Table(),
}

pub State is store.Tables

// This reads every closing, so only ask when a name is about to change.
pub fn State.is_on_a_closing(self, person_id: Str) -> Bool {
  claim result == any id: Text { @closings.row(id)?.names(person_id) == true }

  @closings.all().values().any(closing => closing.names(person_id))
}

pub const database = saved_state.Database<State>.new()

// Users sign in with an email address that they've shown is theirs. Their session is in a cookie.
pub const store_options: saved_state.Options = saved_state.Options {
  members: members.Options {
    token_transport: :cookie,
    names: :confirmed_emails,
    // So that a manager who leaves can be removed by another.
    top_role: Role.manager.rank(),
  },
}

pub State is saved_state.Stored {
  keeps_members = true
  keeps_jobs = true
  staff_role = Role.supervisor.rank()  // The lowest rank for an export that takes `Staff`.

  // This runs after every change. If a rule is broken, nothing is saved.
  fn rules(before: State, after: State, edit tx: saved_state.Tx) {
    State { names, closings, expected } = after
    author = Author { id: tx.user_id, is_supervisor: tx.role >= Role.supervisor.rank() }

    only_own_name = names.all_changes(before.names, (member_id, _, _) => member_id == author.id)
    tx.guard_rule(
      "only a supervisor can set someone else's name",
      only_own_name or author.is_supervisor,
    )

    keeps_names = tx.keeps_rule(
      "a name is never removed, since a closing has only the ids of its people",
      names.all_changes(before.names, (_, _, now) => now is not none),
    )
    proved require keeps_names

    keeps_shown_names = tx.keeps_rule(
      "a name never changes once a closing shows it",
      names.all_changes(before.names, (member_id, was, now) => {
        was is none or now == was or not before.is_on_a_closing(member_id)
      }),
    )
    proved require keeps_shown_names

    properly_started = tx.keeps_rule(
      "a supervisor starts a closing for someone else, and it's never renamed or deleted",
      closings.all_changes(before.closings, (_, was, now) => {
        closing_rules.is_properly_started(was, now, author)
      }),
    )
    proved require properly_started

    // A unique index would refuse what an earlier build saved, such as both "Lane 2" and "Lane  2".
    one_under_way = tx.keeps_rule(
      "a drawer isn't started while it's being counted",
      closings.all_changes(before.closings, (_, was, now) => {
        closing = now else return true
        was is not none or closings.count_by(it => it.under_way, drawer_key(closing.drawer)) <= 1
      }),
    )
    proved require one_under_way

    properly_handed_over = tx.keeps_rule(
      "only a supervisor hands a drawer over, before it's counted, and that stays on record",
      closings.all_changes(before.closings, (_, was, now) => {
        closing_rules.is_properly_handed_over(was, now, author)
      }),
    )
    proved require properly_handed_over

    handover_keeps_total = tx.keeps_rule(
      "a handover never changes a drawer's total",
      closings.all_changes(before.closings, (id, was, now) => {
        not closing_rules.is_handover(was, now) or expected.get(id) == before.expected.get(id)
      }),
    )
    proved require handover_keeps_total

    kept_from_authors = tx.keeps_rule(
      "a drawer is never handed to someone who entered its total or its change",
      closings.all_changes(before.closings, (id, was, now) => {
        totals = expected.get(id)?.read(private_rows.read_as(id))
        closing_rules.is_kept_from_its_authors(was, now, totals)
      }),
    )
    proved require kept_from_authors

    only_cashier_counts = tx.keeps_rule(
      "only a drawer's cashier enters its counts and her note",
      closings.all_changes(before.closings, (_, was, now) => {
        closing_rules.only_cashier_counts(was, now, author)
      }),
    )
    proved require only_cashier_counts

    note_in_time = tx.keeps_rule(
      "her note is only written while her count is waiting for review",
      closings.all_changes(
        before.closings,
        (_, was, now) => closing_rules.is_note_in_time(was, now),
      ),
    )
    proved require note_in_time

    counts_each_note = tx.keeps_rule(
      "every change to her note is counted, so that a supervisor can't miss one",
      closings.all_changes(before.closings, (_, was, now) => {
        closing_rules.counts_each_note(was, now)
      }),
    )
    proved require counts_each_note

    supervisor_sets_change = tx.keeps_rule(
      "only a supervisor who isn't its cashier says how much change to leave",
      closings.all_changes(before.closings, (_, was, now) => {
        closing_rules.only_supervisor_sets_change(was, now, author)
      }),
    )
    proved require supervisor_sets_change

    records_corrector = tx.keeps_rule(
      "whoever corrects the change stays on record",
      closings.all_changes(before.closings, (_, was, now) => {
        closing_rules.records_who_corrects_change(was, now, author)
      }),
    )
    proved require records_corrector

    has_total = tx.keeps_rule(
      "a closing is started with its total",
      closings.all_changes(before.closings, (id, was, _) => was is not none or expected.has(id)),
    )
    proved require has_total

    keeps_counts = tx.keeps_rule(
      "a count never changes once it's sent",
      closings.all_changes(before.closings, (_, was, now) => closing_rules.keeps_counts(was, now)),
    )
    proved require keeps_counts

    recounted_if_off = tx.keeps_rule(
      "a first count is final if it matches, and otherwise the piles that could explain it are recounted",
      closings.all_changes(before.closings, (id, was, now) => {
        amount = expected.get(id)?.read(private_rows.read_as(id))?.latest.amount
        closing_rules.is_recounted_if_off(was, now, amount)
      }),
    )
    proved require recounted_if_off

    recounts_as_asked = tx.keeps_rule(
      "a recount changes only the denominations that were asked for",
      closings.all_changes(before.closings, (_, was, now) => {
        closing_rules.recounts_only_what_was_asked(was, now)
      }),
    )
    proved require recounts_as_asked

    split_right = tx.keeps_rule(
      "the deposit and the change add up to the count, and the change is the closest there is",
      closings.all_changes(
        before.closings,
        (_, was, now) => closing_rules.is_split_right(was, now),
      ),
    )
    proved require split_right

    keeps_checks = tx.keeps_rule(
      "a check is never changed or removed",
      closings.all_changes(before.closings, (_, was, now) => closing_rules.keeps_checks(was, now)),
    )
    proved require keeps_checks

    properly_checked = tx.keeps_rule(
      "only a supervisor who isn't its cashier checks a final count, with a reason if a pile changes",
      closings.all_changes(before.closings, (_, was, now) => {
        closing_rules.is_properly_checked(was, now, author)
      }),
    )
    proved require properly_checked

    checked_split_right = tx.keeps_rule(
      "a check's lists add up to the checked count, and the change only moves if it has to",
      closings.all_changes(before.closings, (_, was, now) => {
        closing_rules.is_checked_split_right(was, now)
      }),
    )
    proved require checked_split_right

    properly_ended = tx.keeps_rule(
      "a supervisor ends a closing for good, and explains any difference",
      closings.all_changes(before.closings, (id, was, now) => {
        amount = expected.get(id)?.read(private_rows.read_as(id))?.latest.amount
        closing_rules.is_properly_ended(was, now, author, amount)
      }),
    )
    proved require properly_ended

    keeps_figures = tx.keeps_rule(
      "only a supervisor enters the total of an unfinished closing, and earlier figures are kept",
      expected.all_changes(before.expected, (id, was, now) => {
        reader = private_rows.read_as(id)
        closings.get(id) is some(closing)
          and closing.ending is none
          and author.may_supervise(closing)
          and closing_rules.keeps_figures(was?.read(reader), now?.read(reader), author)
      }),
    )
    proved require keeps_figures

    explains_late_figures = tx.keeps_rule(
      "once a count has been sent, a correction of its total says so, and has a reason",
      expected.all_changes(before.expected, (id, _, now) => {
        closing_rules.explains_late_figure(now?.read(private_rows.read_as(id)), closings.get(id))
      }),
    )
    proved require explains_late_figures

    keeps_order = tx.keeps_rule(
      "each of a closing's events is put in its order as it happens",
      closings.all_changes(before.closings, (id, was, now) => {
        reader = private_rows.read_as(id)
        has_new_total = expected.get(id)?.read(reader)?.earlier.size
          != before.expected.get(id)?.read(reader)?.earlier.size
        closing_rules.keeps_order(was, now, has_new_total)
      })
        and expected.all_changes(before.expected, (id, _, _) => {
          closings.get(id)?.order.size != before.closings.get(id)?.order.size
        }),
    )
    proved require keeps_order
  }
}
