// Everything that has happened to a closing, in order.
import locale
import ../../share/cash { Denomination }
import ../../src/closing { FirstCount }
import ../../src/review { Record }
import ./cash_views { dollars, over_or_short, piles_text }
import ./handover_dialog { handover_text }

data Happening { at: Moment, text: Text, reason: Text = "" }

pub view Timeline(record: Record) {
  <ol class="timeline">
    for i, happening in happenings(record) key i {
      <li>
        <p>{happening.text}</p>
        if not happening.reason.is_blank() {
          <blockquote class="note">{happening.reason}</blockquote>
        }
        <small class="muted">{locale.date_time(happening.at)}</small>
      </li>
    }
  </ol>
}

fn happenings(record: Record) -> List<Happening> {
  var all = List<Happening>()
  for i, total in record.totals {
    verb = if i == 0 { "entered an expected total of" } else { "corrected the expected total to" }
    text: Text = "{total.by} {verb} {dollars(total.amount)}."
    all.push(Happening { at: total.at, text, reason: total.reason })
  }

  for handover in record.handovers {
    all.push(Happening { at: handover.at, text: handover_text(handover) })
  }

  if record.first_count is some(first) {
    all.push(Happening { at: first.at, text: first_count_text(record, first) })
    if record.final_count is some(final_count) and not first.asked.is_empty() {
      text: Text = "{record.cashier}'s recount came to {dollars(final_count.tally.total())}."
      all.push(Happening { at: final_count.at, text })
    }
  }

  for check in record.checks {
    text: Text = "{check.by} checked the cash, and found {piles_text(check.found)}."
    all.push(Happening { at: check.at, text, reason: check.reason })
  }

  if record.decision is some(decision) {
    verb = if decision.verdict is :signed_off { "signed it off" } else { "canceled it" }
    all.push(Happening { at: decision.at, text: "{decision.by} {verb}." })
  }

  all.sorted_by(happening => happening.at)
}

// The count is compared with the total that stood when she sent it.
fn first_count_text(record: Record, first: FirstCount) -> Text {
  counted: Text = "{record.cashier} counted {dollars(first.tally.total())}"
  if first.asked.is_empty() { return "{counted}, which matched." }
  expected = record.expected_at_first_count else record.standing.expected
  asked: Text = if first.asked.size == Denomination.all.size {
    "the whole drawer"
  } else {
    locale.list(first.asked.map(it => it.label.lower_ascii()))
  }

  "{counted} ({over_or_short(first.tally.total() - expected)}), and was asked to recount {asked}."
}
