// The small pieces that are on both the cashier's screens and the supervisor's.
import locale
import ../../share/cash { Denomination, PartialTally }
import ../../share/money { Usd }
import ../../share/stages { Stage }

pub fn dollars(amount: Usd) -> Text { locale.money(amount, "USD") }

// `difference` is what was counted less what was expected.
pub fn over_or_short(difference: Usd) -> Text {
  if difference == 0 { return "Balanced" }
  "{dollars(difference.abs())} {if difference > 0 { "over" } else { "short" }}"
}

pub fn tone(difference: Usd) -> Literal {
  if difference == 0 { "success" } else if difference > 0 { "warning" } else { "danger" }
}

// As in "$20 bills × 42 and quarters × 0".
pub fn piles_text(found: PartialTally) -> Text {
  locale.list(
    Denomination.all.filter_map(
      it => found.of(it).map(pieces => "{it.label.lower_ascii()} × {pieces}")
    )
  )
}

// A denomination's name, after a little picture of the bill, roll or coin.
pub view Piece(denomination: Denomination) {
  <span class="piece">
    <span
      class="face face-{denomination.kind.name} face-of-{denomination.name}"
      data-face={denomination.face}
      aria-hidden="true"
    ></span>
    {denomination.label}
  </span>
}

pub view StageBadge(stage: Stage) {
  <span class="badge" class.warning={stage is :recounting} class.primary={stage is :to_review}>
    {stage.label}
  </span>
}

// Someone who has been promoted still sees her own drawers as their cashier.
pub fn closing_address(id: Str, is_mine: Bool) -> Href {
  if is_mine { "/count/{id}" } else { "/closings/{id}" }
}

// One figure in a `<dl class="stats">`.
pub view Stat(label: Str, figure: Str, ...dd) {<div><dt>{label}</dt><dd ...>{figure}</dd></div>}

pub view WrittenNote(author: Str, text: Str) {
  if not text.is_blank() {
    <blockquote class="note"><small>"{author} wrote"</small><p>{text}</p></blockquote>
  }
}
