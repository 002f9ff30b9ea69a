// Everything that has happened to a closing, in order.
import locale
import ../../share/cash { Denomination }
import ../../src/closing { Event, FirstCount }
import ../../src/records { Record }
import ./cash_views { dollars, over_or_short, piles_text }
import ./handover_dialog { handover_text }

data Happening { at: Moment, text: Text, reason: Text = "" }

pub view Timeline(record: Record) {
  <ol class="timeline">
    for i, happening in happenings(record) key i {
      <li>
        <p>{happening.text}</p>
        if not happening.reason.is_blank() {
          <blockquote class="note">{happening.reason}</blockquote>
        }
        <small class="muted">{locale.date_time(happening.at)}</small>
      </li>
    }
  </ol>
}

fn happenings(record: Record) -> List<Happening> {
  var listed = Map<Event, Int>()
  record.order.map(event => {
    i = listed.get(event) else 0
    listed[event] = i + 1
    describe(record, event, i)
  })
}

// `i` says which one of its kind it is.
fn describe(record: Record, event: Event, i: Int) -> Happening {
  match event {
    :total => {
      total = record.totals[i]
      verb = if i == 0 { "entered an expected total of" } else { "corrected the expected total to" }
      text: Text = "{total.by} {verb} {dollars(total.amount)}."
      Happening { at: total.at, text, reason: total.reason }
    }
    :handover => Happening { at: record.handovers[i].at, text: handover_text(record.handovers[i]) }
    :first_count => {
      first = record.first_count else panic("it's been counted")
      Happening { at: first.at, text: first_count_text(record, first) }
    }
    :recount => {
      final_count = record.final_count else panic("it's been recounted")
      text: Text = "{record.cashier}'s recount came to {dollars(final_count.tally.total())}."
      Happening { at: final_count.at, text }
    }
    :check => {
      check = record.checks[i]
      text: Text = "{check.by} checked the cash, and found {piles_text(check.found)}."
      Happening { at: check.at, text, reason: check.reason }
    }
    :ending => {
      ending = record.ending else panic("it has ended")
      verb = if ending.verdict is :signed_off { "signed it off" } else { "canceled it" }
      Happening { at: ending.at, text: "{ending.by} {verb}." }
    }
  }
}

// The count is compared with the total that stood when she sent it.
fn first_count_text(record: Record, first: FirstCount) -> Text {
  counted: Text = "{record.cashier} counted {dollars(first.tally.total())}"
  if first.asked.is_empty() { return "{counted}, which matched." }
  expected = record.expected_at_first_count else record.amounts.expected
  asked: Text = if first.asked.size == Denomination.all.size {
    "the whole drawer"
  } else {
    locale.list(first.asked.map(it => it.label.lower_ascii()))
  }

  "{counted} ({over_or_short(first.tally.total() - expected)}), and was asked to recount {asked}."
}
