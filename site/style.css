@import "stet/look";

/* The green of a banknote, on warm paper. */
@palette { color: #1f6b45; gray: warm }

:root { --radius: 0.75rem }

/* The frame, and signing in */
.account { display: flex; align-items: center; gap: 0.5rem; color: inherit; text-decoration: none }
.slim { max-width: 28rem }
.hint { margin-top: -0.5rem; color: var(--muted-foreground); font-size: 0.875em }
.welcome { display: grid; place-items: center; min-height: 100dvh; padding: 1rem; background: color-mix(in oklab, var(--primary) 8%, var(--background)) }
.emblem { display: grid; place-items: center; width: 3rem; height: 3rem; margin-bottom: 0.75rem; border-radius: 50%; background: var(--primary); color: var(--primary-foreground); font-size: 1.4rem }
.sign-in { width: 100%; max-width: 24rem; margin-inline: auto }
.signed-out { visibility: hidden }
.sign-in-again { width: 26rem; border: 0; background: none; box-shadow: none }
.sign-in-again[open] { display: grid; gap: 1rem }
.sign-in-again > .row { order: -1 }
.sign-in-again::backdrop { background: var(--background) }
fieldset[name=code] { display: contents }

/* A closing on the board */
.tiles { display: grid; grid-template-columns: repeat(auto-fill, minmax(min(17rem, 100%), 1fr)); gap: 1rem; padding: 0; list-style: none }
.tile { position: relative; display: grid; gap: 0.5rem; align-content: start }
