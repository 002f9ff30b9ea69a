// A field for each denomination, as in a cashier's count and a supervisor's check.
import editing { Draft }
import ../../share/cash { Denomination, Kind, Pieces }
import ./cash_views { Piece, dollars }
import ./count_form { Entry }

pub const no_entries: List<Entry> = Denomination.all.map(denomination => Entry { denomination })

// What it means to leave a pile's field empty.
pub type WhenEmpty = no_pieces | refused | unchecked

table heading(kind: Kind) -> Str {
  :bill => "Bills"
  :roll => "Rolled coins"
  :coin => "Loose coins"
}

// Enter goes on to the next pile, so that she can keep one hand on the number pad.
pub view PileFields(
  when_empty: WhenEmpty,
  denominations: [Denomination],
  edit entries: Draft<List<Entry>>,
  on.done,
) {
  <div class="trays">
    for kind in Kind.all if denominations.any(it => it.kind == kind) {
      <section class="card tray">
        <h2>{heading(kind)}</h2>
        for i, denomination in denominations if denomination.kind == kind key denomination {
          <PileField
            denomination={denomination}
            place={i}
            when_empty={when_empty}
            pieces={edit @entries[Int(denomination)].pieces}
            on.next={
              if i + 1 < denominations.size { Window.focus("pile-{i + 1}") } else { on.done() }
            }
          />
        }
      </section>
    }
  </div>
}

view PileField(
  denomination: Denomination,
  place: Int,
  when_empty: WhenEmpty,
  edit pieces: Draft<Pieces?>,
  on.next,
) {
  live number = entered(@pieces)
  live is_missing = when_empty is :refused and @pieces.value() is none
  live is_unchecked = when_empty is :unchecked and @pieces.value() is none

  <div class="pile">
    <label for="pile-{place}"><Piece denomination={denomination}/></label>
    <input
      id="pile-{place}"
      inputmode="numeric"
      enterkeyhint="next"
      autocomplete="off"
      placeholder={if when_empty is :no_pieces { "0" }}
      required={when_empty is :refused}
      // `required` is satisfied by a space, which would be read as none.
      form-problem={if @is_missing { "Enter a whole number from 0 to 9,999." }}
      autofocus={place == 0}
      value={edit @pieces}
      on.keydown.enter.prevent={on.next()}
    />
    <span class="subtotal" class.muted={@number == 0}>
      if not @is_unchecked { "{dollars(denomination.times(@number))}" }
    </span>
  </div>
}

pub fn entered(pieces: Draft<Pieces?>) -> Pieces { pieces.value() else 0 }
