// The forms with which a supervisor ends a closing.
import router
import widgets/toasts
import ../../src/closing { Note }
import ../../src/review { Standing }
import ./decisions { for_canceling, for_review, stopping_once }

pub view SignOffForm(
  standing: Standing,
  decision: stopping_once<Standing>,
  drawer: Str,
  is_balanced: Bool,
) {
  fn sign_off(note: Note) {
    seen = for_review(standing, decision.told)
    await Server.review.sign_off(seen, note) catch error { decision.refused(error) }
  }

  <form
    class="card"
    key={standing.id}
    on.submit={
      await sign_off(form)
      toasts.show("{drawer} is signed off.", kind: :success)
      router.push("/")
    }
  >
    <div>
      <label>
        if is_balanced { "Note, if you have one" } else { "What explains the difference?" }
        <textarea name="note" rows="2"></textarea>
      </label>
    </div>
    <button class="primary">"Sign off"</button>
  </form>
}

pub view CancelForm(standing: Standing, decision: stopping_once<Standing>) {
  fn cancel(note: Note) {
    seen = for_canceling(standing, decision.told)
    await Server.review.cancel(seen, note) catch error { decision.refused(error) }
  }

  <details class="card">
    <summary>"Cancel this closing"</summary>
    <form key={standing.id} on.submit={await cancel(form)}>
      <p class="muted">
        "For a wrong drawer, or a recount that its cashier can't finish. Any count so far stays on record."
      </p>
      <div><label>"Reason" <input name="note" autocomplete="off"/></label></div>
      <button class="danger">"Cancel it"</button>
    </form>
  </details>
}
