// The form with which a supervisor starts a closing.
import locale
import text_search
import widgets/combobox
import widgets/dialog
import ../../share/drawers { drawer_key }
import ../../src/board
import ../../src/board { WaitingCount }
import ./layout { MoneyField }

pub view StartDialog(on.close) {
  live cashiers = Server.board.cashiers()
  live drawers = Server.board.free_drawers()
  var drawer = ""
  live typed = drawer_key(@drawer)
  live usual_change = @drawers?.first_where(it => drawer_key(it.name) == @typed)?.change_wanted

  // These are only fetched once she's been stopped, so that one can't slip in unnoticed.
  var stopped_by = List<WaitingCount>()
  live waiting = @stopped_by.filter(it => drawer_key(it.drawer) == @typed)

  <dialog.Dialog aria-label="New closing" on.close={on.close()}>
    <h2>"New closing"</h2>
    // allow(unchecked-edit): this only adds a closing, and the usual change is just a suggestion.
    <form
      on.submit={
        _ = await Server.board.start(form, told_of: @waiting.map(it => it.id)) catch error {
          if error.code != "count_waiting" { fail error }
          @stopped_by = await Server.board.waiting_counts(form)
          if @waiting.is_empty() { fail error }  // It has just been signed off.
          Window.scroll_into_view("waiting")
          return
        }

        on.close()
      }
    >
      <div>
        <label>
          "Drawer"
          <combobox.Combobox
            name="drawer"
            placeholder="Such as Lane 1"
            required
            text={@drawer}
            options={(@drawers else [])
              .map(it => it.name)
              .filter(it => text_search.contains(drawer_key(it), @typed))}
            on.input={@drawer = value}
            on.pick={@drawer = value}
          >
            view row(name) { {name} }
          </combobox.Combobox>
        </label>
      </div>
      <div>
        <label>
          "Cashier"
          <select name="cashier_id" required>
            <option value="">"Choose…"</option>
            for cashier in @cashiers else [] {
              <option value={cashier.id}>{cashier.name}</option>
            }
          </select>
        </label>
      </div>
      if @cashiers?.size == 0 {
        <p class="alert">"There are no cashiers yet. " <a href="/people">"Invite one"</a></p>
      }
      <MoneyField label="Expected total" name="expected" data-never-store=""/>
      <p class="hint">
        "All the cash that the drawer should hold, including this morning's change. The cashier won't see it until the count is final."
      </p>
      <MoneyField label="Change to leave" name="change_wanted" value={@usual_change}/>
      if not @waiting.is_empty() { <WaitingCounts counts={@waiting}/> }
      <footer>
        <button type="button" on.click={on.close()}>"Cancel"</button>
        <button class="primary">"Start"</button>
      </footer>
    </form>
  </dialog.Dialog>
}

view WaitingCounts(counts: List<WaitingCount>) {
  <div id="waiting" class="alert warning" role="alert">
    <div>
      <p>"Not started, since this drawer is waiting for review."</p>
      <ul>
        for it in counts {
          <li>"{it.cashier} counted {it.drawer} on {locale.date_time(it.at)}."</li>
        }
      </ul>
      <p>"If it's really closing again, press Start once more. Every count will be added up."</p>
    </div>
  </div>
}
