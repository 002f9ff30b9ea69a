// What a cashier gets once her count is final: how it came out, and what to leave and deposit.
import editing { Draft }
import icons { Icon }
import locale
import widgets/toasts
import ../../share/cash { Denomination, Tally }
import ../../share/money { Usd }
import ../../src/change { Split }
import ../../src/check_report { CheckReport }
import ../../src/closing { Note }
import ../../src/counting { Outcome }
import ./cash_views { Piece, Stat, WrittenNote, dollars, over_or_short, tone }

pub view SetAside(id: Text, outcome: Outcome) {
  live difference = outcome.counted.total() - outcome.expected

  <dl class="stats">
    <Stat label="You counted" figure={dollars(outcome.counted.total())}/>
    <Stat label="Expected" figure={dollars(outcome.expected)}/>
    <Stat
      label={if outcome.checked is none { "Result" } else { "Your result" }}
      figure={over_or_short(@difference)}
      class={tone(@difference)}
    />
  </dl>
  if outcome.checked is some(report) { <Checked report={report} outcome={outcome}/> }
  if outcome.checked?.replaced_by is none {
    <ShortChange wanted={outcome.change_wanted} change={outcome.split.change}/>
  }
  <Lists split={outcome.split}/>
  if outcome.is_signed_off {
    <p class="alert success">"A supervisor has signed off this count."</p>
    <WrittenNote author="You" text={outcome.note}/>
  } else {
    <NoteForm id={id} note={outcome.note}/>
  }
  <div class="row screen-only">
    <button on.click={Window.print()}><Icon name={icons.printer}/>"Print these lists"</button>
    <a class="button ghost" href="/">"Back to your drawers"</a>
  </div>
}

view Checked(report: CheckReport, outcome: Outcome) {
  live difference = report.total - outcome.expected

  <section id="checked" class="card stack">
    <h2>"Checked by {locale.list(report.checkers)}"</h2>
    for it in report.differences {
      <p>
        "{it.denomination.label}: {it.by} found {it.found}, and you counted {outcome.counted.of(it.denomination)}."
      </p>
    }
    if report.differences.is_empty() { <p>"No pile differs from your count."</p> }
    <dl class="stats">
      <Stat label="Checked count" figure={dollars(report.total)}/>
      <Stat label="Result" figure={over_or_short(@difference)} class={tone(@difference)}/>
    </dl>
    if report.replaced_by is some(name) {
      <p class="alert warning">"{name}'s lists replace yours. The ones below are your own."</p>
    }
  </section>
}

view NoteForm(id: Text, note: Note) {
  var draft = Draft.of(note)

  <form
    class="card screen-only"
    edits={edit @draft}
    key={id}
    on.submit={
      await Server.counting.leave_note(id, form)
      toasts.show("The supervisor will see your note.", kind: :success)
    }
  >
    <div>
      <label>
        "Anything that the supervisor should know?"
        <textarea rows="1" value={edit @draft}></textarea>
      </label>
    </div>
    <button>"Save note"</button>
  </form>
}

pub view ShortChange(wanted: Usd, change: Tally) {
  if change.total() != wanted {
    <p class="alert warning">
      "These pieces can't make exactly {dollars(wanted)}, so tomorrow's change is {dollars(wanted - change.total())} less than that."
    </p>
  }
}

pub view Lists(split: Split) {
  <div class="trays">
    <PickList title="Leave in the drawer" id="change" tally={split.change}/>
    <PickList title="Deposit" id="deposit" tally={split.deposit}/>
  </div>
}

// She can tick off each pile as she moves it. The ticks only keep her place, and aren't saved.
view PickList(title: Str, tally: Tally, ...section) {
  live piles = Denomination.all.filter(it => tally.of(it) > 0)

  <section class="card tray" ...>
    <h2><span>{title}</span> " " <span class="number">{dollars(tally.total())}</span></h2>
    if @piles.is_empty() { <p class="empty">"Nothing."</p> }
    for denomination in @piles {
      <label class="pile pick">
        <input type="checkbox" data-never-store=""/>
        <Piece denomination={denomination}/>
        <strong>" × {tally.of(denomination)} "</strong>
        <span class="subtotal">{dollars(denomination.times(tally.of(denomination)))}</span>
      </label>
    }
  </section>
}
