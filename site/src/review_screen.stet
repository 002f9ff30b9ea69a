// One closing's whole record, where a supervisor reviews it.
import icons { Icon }
import locale
import ../../src/closing { CheckedCount }
import ../../src/recount { Slip }
import ../../src/records { Record }
import ../../src/review
import ./cash_views { StageBadge, Stat, WrittenNote, dollars, over_or_short, tone }
import ./check_dialog { CheckDialog, LatestCheck }
import ./checked_lists { CheckedLists }
import ./correction_dialog { CorrectionDialog }
import ./counts_table { CountsTable }
import ./ending_forms { CancelForm, SignOffForm }
import ./handover_dialog { HandoverDialog }
import ./layout { Shell }
import ./set_aside { ShortChange }
import ./stopping { stopping_once }
import ./timeline { Timeline }

view ReviewScreen(id: Text) at "/closings/{id}" in Shell {
  live record = await Server.review.record(id)

  // These last as long as the screen, so nothing gets by for having come before its form did. There
  // are three, since being stopped before one action doesn't let her past another.
  live handover_stop = stopping_once(@record.basis)
  live cancel_stop = stopping_once(@record.basis)
  live review_stop = stopping_once(@record.basis)
  var is_correcting = false
  var is_handing_over = false

  <title>"Review {@record.drawer}"</title>
  <header>
    <hgroup>
      <h1>{@record.drawer} " " <StageBadge stage={@record.stage}/></h1>
      <p>
        {@record.cashier}
        if @record.totals.first() is some(total) { " · {locale.moment_date(total.at, :full)}" }
      </p>
    </hgroup>
    if @record.stage.is_under_way() {
      <button on.click={@is_handing_over = true}>
        <Icon name={icons.arrow_right_left}/>
        "Hand to another cashier"
      </button>
    }
    if @record.ending is none {
      <button on.click={@is_correcting = true}><Icon name={icons.pencil}/>"Correct amounts"</button>
    }
  </header>
  if @is_correcting {
    <CorrectionDialog record={@record} on.close={@is_correcting = false}/>
  }
  if @is_handing_over {
    <HandoverDialog record={@record} stop={@handover_stop} on.close={@is_handing_over = false}/>
  }
  <Stats record={@record}/>
  <CheckedLists record={@record}/>
  <div class="review">
    <div class="stack">
      <h2>"Counts"</h2>
      if @record.first_count is some(first) {
        <CountsTable first={first} record={@record}/>
      } else {
        <p class="empty">"{@record.cashier} hasn't sent a count."</p>
      }
    </div>
    <div class="stack">
      <h2>"Review"</h2>
      <WrittenNote author={@record.cashier} text={@record.cashier_note}/>
      <NextStep record={@record} cancel_stop={@cancel_stop} review_stop={@review_stop}/>
      <Timeline record={@record}/>
    </div>
  </div>
}

view Stats(record: Record) {
  <dl class="stats">
    <Stat label="Expected" figure={dollars(record.amounts.expected)}/>
    if record.checked_count is some(checked) {
      difference = checked.tally.total() - record.amounts.expected
      <Stat
        label={if record.checks.is_empty() { "Counted" } else { "Checked count" }}
        figure={dollars(checked.tally.total())}
      />
      <Stat label="Result" figure={over_or_short(difference)} class={tone(difference)}/>
      <Stat label="Change left" figure={dollars(checked.split.change.total())}/>
      <Stat label="Deposit" figure={dollars(checked.split.deposit.total())}/>
    } else {
      <Stat label="Change to leave" figure={dollars(record.amounts.change_wanted)}/>
    }
  </dl>
  if record.checked_count is some(checked) {
    <ShortChange wanted={record.amounts.change_wanted} change={checked.split.change}/>
  }
}

view NextStep(record: Record, cancel_stop: stopping_once, review_stop: stopping_once) {
  if record.ending is some(ending) {
    <WrittenNote author={ending.by} text={ending.note}/>
  } else if record.checked_count is some(checked) {
    <CheckOrSignOff record={record} checked={checked} stop={review_stop}/>
  } else {
    <p class="alert">
      "Keep this screen out of {record.cashier}'s sight until the count is final."
    </p>
    <CancelForm record={record} stop={cancel_stop}/>
  }
}

// The two forms share one stop, so that a change which she may have missed stops her just once.
view CheckOrSignOff(record: Record, checked: CheckedCount, stop: stopping_once) {
  var is_checking = false

  if not record.explanations.is_empty() { <Explanations record={record} checked={checked}/> }
  <div class="row">
    <button on.click={@is_checking = true}><Icon name={icons.hand_coins}/>"Check the cash"</button>
  </div>
  if @is_checking {
    <CheckDialog record={record} stop={stop} on.close={@is_checking = false}/>
  }
  <LatestCheck latest={record.checks.last()}/>
  <SignOffForm
    record={record}
    stop={stop}
    is_balanced={checked.tally.total() == record.amounts.expected}
  />
}

table slip_label(slip: Slip) -> Str {
  :swapped_digits => "swapped digits"
  :miscount       => "a miscount"
  :skipped        => "a skipped pile"
}

view Explanations(record: Record, checked: CheckedCount) {
  <div class="card explanations">
    <p>"If it's still a slip in counting, any one of these would explain it:"</p>
    <ul>
      for it in record.explanations {
        <li>
          "{it.denomination.label}: {it.actual} and not {checked.tally.of(it.denomination)} "
          <span class="muted">"({slip_label(it.slip)})"</span>
        </li>
      }
    </ul>
  </div>
}
