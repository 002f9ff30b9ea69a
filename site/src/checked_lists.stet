// The lists that go by a checked count, which are printed to replace the one in the deposit bag.
import icons { Icon }
import locale
import ../../src/records { Record }
import ./set_aside { Lists }

pub view CheckedLists(record: Record) {
  latest = record.checks.last() else return
  checked = record.checked_count else return

  <section class="checked-lists stack">
    <div class="row">
      <hgroup>
        <h2>"Checked lists for {record.drawer}"</h2>
        if record.totals.first() is some(total) { <p>{locale.moment_date(total.at, :full)}</p> }
        <p>"Counted by {record.cashier}, and checked by {latest.by}"</p>
      </hgroup>
      <button class="end screen-only" on.click={Window.print()}>
        <Icon name={icons.printer}/>
        "Print these lists"
      </button>
    </div>
    // A pile that she has ticked off may have changed with the next check.
    <Lists key={record.checks.size} split={checked.split}/>
  </section>
}
