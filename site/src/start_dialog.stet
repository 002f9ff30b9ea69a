// The form with which a supervisor starts a closing.
import widgets/dialog
import ../../src/board
import ./layout { Field, MoneyField }

pub view StartDialog(on.close) {
  live cashiers = Server.board.cashiers()

  <dialog.Dialog aria-label="New closing" on.close={on.close()}>
    <h2>"New closing"</h2>
    <form
      on.submit={
        _ = await Server.board.start(form)
        on.close()
      }
    >
      <Field label="Drawer" name="drawer" placeholder="Lane 1" autocomplete="off" required/>
      <div>
        <label>
          "Cashier"
          <select name="cashier_id" required>
            <option value="">"Choose…"</option>
            for cashier in @cashiers else [] {
              <option value={cashier.id}>{cashier.name}</option>
            }
          </select>
        </label>
      </div>
      if @cashiers?.size == 0 {
        <p class="alert">"There are no cashiers yet. " <a href="/people">"Invite one"</a></p>
      }
      <MoneyField label="Expected total" name="expected" data-never-store=""/>
      <p class="hint">
        "All the cash that the drawer should hold, including this morning's change. The cashier won't see it until the count is final."
      </p>
      <MoneyField label="Change to leave" name="change_wanted"/>
      <footer>
        <button type="button" on.click={on.close()}>"Cancel"</button>
        <button class="primary">"Start"</button>
      </footer>
    </form>
  </dialog.Dialog>
}
