// The form with which a supervisor records the piles that she has counted herself.
import editing { Draft }
import widgets/dialog
import ../../share/cash { Denomination, PartialTally }
import ../../src/closing { Note }
import ../../src/records { EnteredCheck, Record }
import ../../src/review
import ./cash_views { WrittenNote, dollars, piles_text }
import ./count_form { Entry }
import ./pile_fields { PileFields, no_entries }
import ./stopping { stopping_once }

pub view CheckDialog(record: Record, stop: stopping_once, on.close) {
  var draft = Draft.of(no_entries)

  fn save(entries: List<Entry>, reason: Note) {
    found = PartialTally.from(it => entries[Int(it)].pieces)
    await Server.review.check(stop.seen(), found, reason) catch error { stop.refused(error) }
  }

  // A stray tap beside an AlertDialog doesn't throw her counts away.
  <dialog.AlertDialog class="checking" aria-label="Check the cash" on.close={on.close()}>
    <h2>"Check the cash"</h2>
    <p>
      "For each pile that you counted, enter the pieces in the drawer and the deposit together. Empty means unchecked, and 0 means none."
    </p>
    <form
      edits={edit @draft}
      key={record.id}
      data-never-store=""
      on.submit={
        await save(form)
        on.close()
      }
    >
      <PileFields
        when_empty={:unchecked}
        denominations={Denomination.all}
        entries={edit @draft}
        on.done={Window.focus("check-reason")}
      />
      <div>
        <label>
          "Reason, if a pile has changed"
          <textarea id="check-reason" name="reason" rows="2"></textarea>
        </label>
      </div>
      // The dialog covers the review, so it repeats whatever could stop her.
      <p class="muted">"The expected total is {dollars(record.amounts.expected)}."</p>
      <WrittenNote author={record.cashier} text={record.cashier_note}/>
      <LatestCheck latest={record.checks.last()}/>
      <footer>
        <button type="button" on.click={on.close()}>"Cancel"</button>
        <button class="primary">"Save check"</button>
      </footer>
    </form>
  </dialog.AlertDialog>
}

pub view LatestCheck(latest: read EnteredCheck?) {
  check = latest else return

  <blockquote class="note latest-check">
    <small>"Latest check, by {check.by}"</small>
    <p>"Found {piles_text(check.found)}."</p>
    if not check.reason.is_blank() { <p>{check.reason}</p> }
  </blockquote>
}
