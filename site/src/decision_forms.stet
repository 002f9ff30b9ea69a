// The forms with which a supervisor ends a closing.
import calls { Seen }
import router
import widgets/toasts
import ../../src/review { Standing }

pub view SignOffForm(seen: Seen<Standing>, drawer: Str, is_balanced: Bool) {
  <form
    class="card"
    key={seen.value.id}
    on.submit={
      await Server.review.sign_off(seen, form)
      toasts.show("{drawer} is signed off.", kind: :success)
      router.push("/")
    }
  >
    <div>
      <label>
        if is_balanced { "Note, if you have one" } else { "What explains the difference?" }
        <textarea name="note" rows="2"></textarea>
      </label>
    </div>
    <button class="primary">"Sign off"</button>
  </form>
}

pub view CancelForm(standing: Standing) {
  live decision = calls.deciding_on(standing)

  <details class="card">
    <summary>"Cancel this closing"</summary>
    <form key={standing.id} on.submit={await Server.review.cancel(@decision.seen, form)}>
      <p class="muted">
        "For a wrong drawer, or a recount that its cashier can't finish. Any count so far stays on record."
      </p>
      <div><label>"Reason" <input name="note" autocomplete="off"/></label></div>
      <button class="danger">"Cancel it"</button>
    </form>
  </details>
}
