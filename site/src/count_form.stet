// The form with which a cashier sends her count or her recount.
import drafts
import editing { Draft }
import locale
import widgets/dialog
import ../../share/cash { Denomination, Pieces, Tally }
import ./cash_views { dollars }
import ./pile_fields { PileFields, WhenEmpty, entered, no_entries }

// A half-typed count is kept on the device under this type's name and file, so it couldn't be put
// back after an upgrade that moved or renamed this.
pub data Entry { key denomination: Denomination, pieces: Pieces? = none }

// A recount is final, so there she has to fill in each field, and can't lose a pile by overlooking
// it.
pub table Round | when_empty: WhenEmpty {
  count         | :no_pieces
  recount       | :refused
}

// What's typed is kept on the device under `draft_name`.
pub view CountForm(
  round: Round,
  draft_name: Str,
  denominations: List<Denomination>,
  on.send: Tally,
) {
  var draft = Draft.of(no_entries)
  live so_far = Tally.from(it => entered(@draft[Int(it)].pieces))

  fn send(entries: List<Entry>) -> Bool {
    counted = Tally.from(it => entries[Int(it)].pieces else 0)
    is_sure = await dialog.confirm(
      "Send your {round.name} of {dollars(counted.total())}?",
      detail: "{skipped_warning(denominations, counted)}You can't change it afterward.",
      accept: "Send it",
      decline: "Keep counting",
    )

    if is_sure { await on.send(counted) }
    is_sure
  }

  <form
    class="count"
    edits={edit @draft}
    key={draft_name}
    on.submit={if await send(form) { form.reset() }}
  >
    <PileFields
      when_empty={round.when_empty}
      denominations={denominations}
      entries={edit @draft}
      on.done={Window.focus("send")}
    />
    <drafts.Autosave name={draft_name}/>
    <div class="card count-bar">
      <p>"Your {round.name} so far " <output>{dollars(@so_far.total())}</output></p>
      <button id="send" class="primary">"Finish {round.name}"</button>
    </div>
  </form>
}

fn skipped_warning(denominations: [Denomination], counted: Tally) -> Text {
  skipped = denominations.filter(it => it.is_usual and counted.of(it) == 0)
  if skipped.is_empty() { return "" }
  "You've entered no {locale.list(skipped.map(it => it.label.lower_ascii()), :disjunction)}. "
}
