@import "stet/look";

/* The green of a banknote, on warm paper. */
@palette { color: #1f6b45; gray: warm }

/* A little larger than usual, since it's read standing up, at a till. */
:root { --radius: 0.625rem; --font-size: 0.9375rem }

/* The frame, and signing in */
.account { display: flex; align-items: center; gap: 0.5rem; color: inherit; text-decoration: none }
.slim { max-width: 28rem }
.hint { margin-top: -0.5rem; color: var(--muted-foreground); font-size: 0.875em }
.welcome { display: grid; place-items: center; min-height: 100dvh; padding: 1rem; background: color-mix(in oklab, var(--primary) 8%, var(--background)) }
.emblem { display: grid; place-items: center; width: 3rem; height: 3rem; margin-bottom: 0.75rem; border-radius: 50%; background: var(--primary); color: var(--primary-foreground); font-size: 1.4rem }
.sign-in { width: 100%; max-width: 24rem; margin-inline: auto }
.signed-out { visibility: hidden }
.sign-in-again { width: 26rem; border: 0; background: none; box-shadow: none }
.sign-in-again[open] { display: grid; gap: 1rem }
.sign-in-again > .row { order: -1 }
.sign-in-again::backdrop { background: var(--background) }

/* A closing on the board */
.tiles { display: grid; grid-template-columns: repeat(auto-fill, minmax(min(17rem, 100%), 1fr)); gap: 1rem; padding: 0; list-style: none }
.tile { position: relative; display: grid; gap: 0.5rem; align-content: start; margin: 0 }
.tile > *, .timeline p, .note p { margin-block: 0 }
.tile h3 { font-size: 1.125rem }
.tile small { display: block }
main.flow > section:not(.card) { padding-top: 0; border-top: 0 }
.tile:has(.covers):hover { border-color: var(--primary) }
.covers { color: inherit; text-decoration: none }
.covers::after { content: ""; position: absolute; inset: 0 }
.result { font-size: 1.5rem; font-weight: 700; line-height: 1.2 }
#waiting { scroll-margin-bottom: 5rem }
#waiting p { margin-block: 0 }
#waiting ul { margin-block: 0.5rem; padding-inline-start: 1.25rem; font-weight: 600 }

/* A little picture of a bill, a roll or a coin */
.piece { display: inline-flex; align-items: center; gap: 0.75rem; white-space: nowrap }
.face { display: grid; place-items: center; flex: none; width: 3rem; height: 1.75rem; border: 1px solid #0003; color: #23261f; font-size: 0.75rem; font-weight: 700; print-color-adjust: exact }
.face::before { content: attr(data-face) }
.face-bill { border-radius: 3px; background: #cfe3c8; box-shadow: inset 0 0 0 2px #fff9 }
.face-roll { height: 1.35rem; margin-block: 0.2rem; border-radius: 0.4rem; background: linear-gradient(90deg, var(--band) 16%, #efe3c8 16% 84%, var(--band) 84%) }
.face-coin { width: 2rem; height: 2rem; margin: -0.125rem 0.5rem; border-radius: 50%; background: #dcdee1; box-shadow: inset 0 0 0 2px #fff8; font-size: 0.6875rem }
.face-of-quarter_roll { --band: #e08a2e }
.face-of-dime_roll { --band: #4b9a5c }
.face-of-nickel_roll { --band: #4a7dc0 }
.face-of-penny_roll { --band: #cc4d45 }
.face-of-dollar_coin { background: #e9cf7a }
.face-of-penny { background: #e3ab85 }

/* The cashier's steps */
.stats { margin-bottom: 1.5rem }
.lead { max-width: none; color: var(--muted-foreground) }
#checked > * { margin-block: 0 }
#top { scroll-margin-top: 6rem }
.progress { display: flex; gap: 1.25rem; margin: 0; padding: 0; list-style: none; counter-reset: step; color: var(--muted-foreground) }
.progress li { display: flex; align-items: center; gap: 0.5rem; margin: 0; white-space: nowrap; counter-increment: step }
.progress li::before { content: counter(step); display: grid; place-items: center; width: 1.6rem; height: 1.6rem; border: 1px solid var(--border); border-radius: 50%; font-size: 0.8rem }
.progress [aria-current] { color: var(--foreground); font-weight: 600 }
.progress [aria-current]::before { border-color: transparent; background: var(--primary); color: var(--primary-foreground) }
.progress .done::before { content: "✓"; border-color: currentColor; color: var(--primary-text) }

/* Piles of cash, to count or to set aside */
.trays { display: grid; grid-template-columns: repeat(auto-fit, minmax(min(21rem, 100%), 1fr)); gap: 1rem; align-items: start }
.tray { display: grid; gap: 0.5rem }
.tray > *, .count-bar > * { margin-block: 0 }
.tray h2 { display: flex; justify-content: space-between; gap: 1rem; margin-bottom: 0.25rem }
.pile { display: grid; grid-template-columns: 1fr 4.25rem 4.75rem; align-items: center; gap: 0.25rem 0.5rem }
.pile > input:not([type=checkbox]) { width: 100%; min-height: 2.75rem; font-size: 1.125rem; font-weight: 600; text-align: end; scroll-margin-bottom: 7rem }
.pile > input::placeholder { font-weight: 400; opacity: 0.55 }
.pile > :not(label, input, strong, .piece, .subtotal) { grid-area: 2 / 1 / 3 / -1; margin: 0; text-align: end }
.subtotal { text-align: end; font-variant-numeric: tabular-nums }
.pick { grid-template-columns: auto 1fr auto 5rem; column-gap: 0.75rem; min-height: 2.25rem; font-weight: 400; cursor: pointer }
.pick > * { grid-column: auto; grid-row: 1; margin: 0 }
.pick strong { font-size: 1.125rem; white-space: nowrap; font-variant-numeric: tabular-nums }
.pick:has(:checked) > :not(input) { opacity: 0.4 }
.count { max-width: none }
.count:not(:has(.tray + .tray)) { max-width: 32rem }
.count-bar { position: sticky; bottom: 0.75rem; display: flex; align-items: center; justify-content: space-between; gap: 1rem; padding-block: 0.75rem; box-shadow: 0 4px 20px #0002 }
.count-bar p { display: grid; color: var(--muted-foreground) }
.count-bar output { color: var(--foreground); font-size: 1.5rem; font-weight: 700; font-variant-numeric: tabular-nums; line-height: 1.2 }
.count-bar button { min-height: 3rem; padding-inline: 1.5rem }

/* A supervisor's review */
h1 .badge { vertical-align: middle; letter-spacing: normal }
.review { display: grid; grid-template-columns: minmax(0, 1fr); gap: 2rem 3rem; align-items: start }
@media (min-width: 56rem) { .review { grid-template-columns: minmax(0, 3fr) minmax(0, 2fr) } }
.review mark { padding: 0.1em 0.4em; margin-inline-end: -0.4em; border-radius: 0.3em; font-weight: 700 }
@media (max-width: 36rem) {
  .stats dd { font-size: 1.375rem }
  .review .face { display: none }
  .review .piece { white-space: normal }
  .review :is(th, td) { padding-inline: 0.25rem; font-size: 0.8125rem }
}
.checked-lists { margin-bottom: 2rem }

/* A field that's partly in view isn't scrolled to, so the scroll padding is the buttons and a whole field. */
.checking { width: 72rem; padding-bottom: 0; scroll-padding-bottom: 9rem }
.checking form { max-width: none }
.checking footer { position: sticky; bottom: 0; padding-bottom: 1rem; background: var(--popover) }
.checking footer + * { margin-bottom: 1rem }

.explanations ul { margin: 0.5rem 0 0; padding-inline-start: 1.25rem; list-style: disc }
.note { margin: 0; padding: 0.5rem 1rem; border-inline-start: 3px solid var(--primary); color: inherit; white-space: pre-wrap; overflow-wrap: anywhere }
.note small { color: var(--muted-foreground) }
.timeline { margin: 0.5rem 0 0; padding: 0; list-style: none }
.timeline li { position: relative; margin: 0 0 0 0.3rem; padding: 0 0 1rem 1.25rem; border-inline-start: 2px solid var(--border) }
.timeline .note { margin-block: 0.375rem; padding-block: 0.125rem }
.timeline li:last-child { border-color: transparent }
.timeline li::before { content: ""; position: absolute; inset: 0.35rem auto auto -0.375rem; width: 0.625rem; height: 0.625rem; border-radius: 50%; background: var(--primary) }

/* The history */
.marking { display: inline-grid; gap: 0.125rem; justify-items: start }

@media print {
  .screen-only, .progress, .checked-lists .face { display: none }

  /* This goes in the bag, where a cashier may read it, so it mustn't have a supervisor's reasons. */
  main:has(> .checked-lists) > :not(.checked-lists) { display: none }
}
