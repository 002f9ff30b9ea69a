// The form with which a supervisor corrects what was entered for a closing.
import editing { Draft }
import widgets/dialog
import ../../src/records { Record }
import ../../src/review
import ./cash_views { dollars }
import ./layout { MoneyField }

pub view CorrectionDialog(record: Record, on.close) {
  var draft = Draft.of(record.amounts)

  // The count may come in while this is open, and a field that's gone would still be sent.
  task take_back_change {
    run while record.final_count is not none

    @draft.change_wanted.set(record.amounts.change_wanted)
  }

  <dialog.Dialog aria-label="Correct the amounts" on.close={on.close()}>
    <h2>"Correct the amounts"</h2>
    <form
      edits={edit @draft}
      key={record.id}
      data-never-store=""
      on.submit={
        await Server.review.correct(record.id, form)
        on.close()
      }
    >
      <MoneyField label="Expected total" value={edit @draft.expected}/>
      <p class="hint">"The earlier figure stays on record."</p>
      if record.final_count is none {
        <MoneyField label="Change to leave" value={edit @draft.change_wanted}/>
      } else {
        <p role="status">
          "The count is final, so the change stays at {dollars(record.amounts.change_wanted)}."
        </p>
      }
      if record.first_count is not none {
        <div>
          <label>
            "Reason for correcting the total" <textarea name="reason" rows="2"></textarea>
          </label>
        </div>
      }
      <footer>
        <button type="button" on.click={on.close()}>"Cancel"</button>
        <button class="primary">"Save"</button>
      </footer>
    </form>
  </dialog.Dialog>
}
