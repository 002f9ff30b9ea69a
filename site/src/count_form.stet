// The form for a count or a recount, with a field for each denomination.
import drafts
import editing { Draft }
import locale
import widgets/dialog
import ../../share/cash { Denomination, Kind, Pieces, Tally }
import ./cash_views { Piece, dollars }

// In a first count, an empty field means none. A recount is final, so there she has to fill in each
// one, and can't lose a pile by overlooking it. In a check, an empty field means unchecked.
pub data Entry { key denomination: Denomination, pieces: Pieces? = none }

pub const no_entries: List<Entry> = Denomination.all.map(denomination => Entry { denomination })

table heading(kind: Kind) -> Str {
  :bill => "Bills"
  :roll => "Rolled coins"
  :coin => "Loose coins"
}

pub type Round = count | recount | check

// What's typed is kept on the device under `draft_name`.
pub view CountForm(
  round: Round,
  draft_name: Str,
  denominations: List<Denomination>,
  on.send: Tally,
) {
  var draft = Draft.of(no_entries)
  live so_far = Tally.from(it => entered(@draft[Int(it)].pieces))

  fn send(entries: List<Entry>) -> Bool {
    counted = Tally.from(it => entries[Int(it)].pieces else 0)
    is_sure = await dialog.confirm(
      "Send your {round.name} of {dollars(counted.total())}?",
      detail: "{skipped_warning(denominations, counted)}You can't change it afterward.",
      accept: "Send it",
      decline: "Keep counting",
    )

    if is_sure { await on.send(counted) }
    is_sure
  }

  <form
    class="count"
    edits={edit @draft}
    key={draft_name}
    on.submit={if await send(form) { form.reset() }}
  >
    <PileFields
      round={round}
      denominations={denominations}
      entries={edit @draft}
      on.done={Window.focus("send")}
    />
    <drafts.Autosave name={draft_name}/>
    <div class="card count-bar">
      <p>"Your {round.name} so far " <output>{dollars(@so_far.total())}</output></p>
      <button id="send" class="primary">"Finish {round.name}"</button>
    </div>
  </form>
}

// Enter goes on to the next pile, so that she can keep one hand on the number pad.
pub view PileFields(
  round: Round,
  denominations: [Denomination],
  edit entries: Draft<List<Entry>>,
  on.done,
) {
  <div class="trays">
    for kind in Kind.all if denominations.any(it => it.kind == kind) {
      <section class="card tray">
        <h2>{heading(kind)}</h2>
        for i, denomination in denominations if denomination.kind == kind key denomination {
          <PileField
            denomination={denomination}
            place={i}
            round={round}
            pieces={edit @entries[Int(denomination)].pieces}
            on.next={
              if i + 1 < denominations.size { Window.focus("pile-{i + 1}") } else { on.done() }
            }
          />
        }
      </section>
    }
  </div>
}

view PileField(
  denomination: Denomination,
  place: Int,
  round: Round,
  edit pieces: Draft<Pieces?>,
  on.next,
) {
  live number = entered(@pieces)
  live is_missing = round is :recount and @pieces.value() is none
  live is_unchecked = round is :check and @pieces.value() is none

  <div class="pile">
    <label for="pile-{place}"><Piece denomination={denomination}/></label>
    <input
      id="pile-{place}"
      inputmode="numeric"
      enterkeyhint="next"
      autocomplete="off"
      placeholder={if round is :count { "0" }}
      required={round is :recount}
      // `required` is satisfied by a space, which would be read as none.
      form-problem={if @is_missing { "Enter a whole number from 0 to 9,999." }}
      autofocus={place == 0}
      value={edit @pieces}
      on.keydown.enter.prevent={on.next()}
    />
    <span class="subtotal" class.muted={@number == 0}>
      if not @is_unchecked { "{dollars(denomination.times(@number))}" }
    </span>
  </div>
}

fn entered(pieces: Draft<Pieces?>) -> Pieces { pieces.value() else 0 }

fn skipped_warning(denominations: [Denomination], counted: Tally) -> Text {
  skipped = denominations.filter(it => it.is_usual and counted.of(it) == 0)
  if skipped.is_empty() { return "" }
  "You've entered no {locale.list(skipped.map(it => it.label.lower_ascii()), :disjunction)}. "
}
