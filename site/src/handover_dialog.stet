// The form with which a supervisor hands a drawer to another cashier.
import locale
import widgets/dialog
import ../../src/board
import ../../src/records { EnteredHandover, Record }
import ../../src/review
import ./stopping { stopping_once }

pub view HandoverDialog(record: Record, stop: stopping_once, on.close) {
  live cashiers = Server.board.cashiers()
  live others = @cashiers?.filter(it => it.id != record.cashier_id)

  <dialog.Dialog aria-label="Hand to another cashier" on.close={on.close()}>
    <h2>"Hand to another cashier"</h2>
    // A count may come in while this is open.
    if record.stage.why_not_handed_over() is some(why) {
      <p class="alert warning" role="status">{why}</p>
      <footer><button type="button" on.click={on.close()}>"Close"</button></footer>
    } else {
      <form
        key={record.id}
        on.submit={
          await Server.review.hand_over(stop.seen(), form) catch error { stop.refused(error) }
          on.close()
        }
      >
        <p>
          "{record.cashier} has {record.drawer} now. It keeps its total and its change, and the new cashier counts it from the start."
        </p>
        // The dialog covers the review, so it repeats whatever could stop her.
        if record.handovers.last() is some(latest) {
          <blockquote class="note latest-handover">
            <small>"Latest handover, {locale.date_time(latest.at)}"</small>
            <p>{handover_text(latest)}</p>
          </blockquote>
        }
        <div>
          <label>
            "New cashier"
            <select name="cashier_id" required>
              <option value="">"Choose…"</option>
              for cashier in @others else [] {
                <option value={cashier.id}>{cashier.name}</option>
              }
            </select>
          </label>
        </div>
        if @others?.size == 0 {
          <p class="alert">"There's no other cashier. " <a href="/people">"Invite one"</a></p>
        }
        <footer>
          <button type="button" on.click={on.close()}>"Cancel"</button>
          <button class="primary">"Hand it over"</button>
        </footer>
      </form>
    }
  </dialog.Dialog>
}

pub fn handover_text(handover: EnteredHandover) -> Text {
  "{handover.by} handed it from {handover.from} to {handover.to}."
}
