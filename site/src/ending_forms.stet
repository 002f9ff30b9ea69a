// The forms with which a supervisor ends a closing.
import router
import widgets/toasts
import ../../src/closing { Note }
import ../../src/records { Record }
import ../../src/review
import ./stopping { stopping_once }

pub view SignOffForm(record: Record, stop: stopping_once, is_balanced: Bool) {
  fn sign_off(note: Note) {
    await Server.review.sign_off(stop.seen(), note) catch error { stop.refused(error) }
  }

  <form
    class="card"
    key={record.id}
    on.submit={
      await sign_off(form)
      toasts.show("{record.drawer} is signed off.", kind: :success)
      router.push("/")
    }
  >
    <div>
      <label>
        if is_balanced { "Note, if you have one" } else { "What explains the difference?" }
        <textarea name="note" rows="2"></textarea>
      </label>
    </div>
    <button class="primary">"Sign off"</button>
  </form>
}

pub view CancelForm(record: Record, stop: stopping_once) {
  fn cancel(note: Note) {
    await Server.review.cancel(stop.seen(), note) catch error { stop.refused(error) }
  }

  <details class="card">
    <summary>"Cancel this closing"</summary>
    <form key={record.id} on.submit={await cancel(form)}>
      <p class="muted">
        "For a wrong drawer, or a recount that its cashier can't finish. Any count so far stays on record."
      </p>
      <div><label>"Reason" <input name="note" autocomplete="off"/></label></div>
      <button class="danger">"Cancel it"</button>
    </form>
  </details>
}
