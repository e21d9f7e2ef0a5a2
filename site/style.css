@import "stet/look";

/* A music librarian's blue pencil, on the warm paper of printed parts. */
@palette { color: #2f4f8f; gray: warm }

:root {
  --font-heading: "Iowan Old Style", "Palatino Linotype", Palatino, "Noto Serif", Georgia, serif;
  --background: light-dark(#fbf8f1, #171512);
  --safe: light-dark(#1d6b3f, #7ccf9c);
  --at-risk: light-dark(#9a4a00, #f0b061);
  --radius: 0.5rem;
}

.brand { font-family: var(--font-heading); line-height: 1.15 }

/* Each section hangs from a faint stave. */
.flow > section { padding-top: 2rem; border-top: 0; background: repeating-linear-gradient(var(--border) 0 1px, transparent 1px 4px) top / 100% 17px no-repeat }
.flow h2 { font-family: var(--font-heading); font-size: 1.3rem }
.whoami { flex-wrap: nowrap; justify-content: space-between }
.whoami > a { display: flex; align-items: center; gap: 0.5rem; min-width: 0; color: inherit; text-decoration: none }
.eyebrow { color: var(--primary-text); font-size: 0.8rem; font-weight: 600; letter-spacing: 0.06em; text-transform: uppercase }
.field { display: grid; gap: 0.25rem; align-content: start }
input[role=combobox] { width: 100% }
.two-lines { display: grid }
.two-lines small:not(.danger) { color: var(--muted-foreground) }
.error-page { justify-items: center; padding: 4rem 1rem; text-align: center }
.work-marks { margin-top: 1.5rem }
.risk-group + .risk-group { margin-top: 2rem }
.short-form { max-width: 28rem }
.pair { display: grid; grid-template-columns: repeat(auto-fit, minmax(9rem, 1fr)); gap: 1rem }
.halves { display: grid; grid-template-columns: repeat(auto-fit, minmax(min(22rem, 100%), 1fr)); gap: 2rem; align-items: start }
h1 a { color: inherit; text-decoration: none }
h1 a:hover { text-decoration: underline }

/* Loans */
.facts { display: flex; flex-wrap: wrap; gap: 1rem 3rem; padding-block: 1rem; border-top: 1px solid var(--border) }
.facts dt { color: var(--muted-foreground); font-size: 0.85rem; font-weight: 400 }
.facts dd { margin: 0; font-weight: 600 }
.facts .long { flex-basis: 100% }
.facts .long dd { font-weight: 400; white-space: pre-wrap; overflow-wrap: anywhere }
.next-step { display: flex; flex-wrap: wrap; gap: 1rem; align-items: center; justify-content: space-between }
.tray { display: grid; grid-template-columns: 1fr 1fr minmax(7rem, auto); margin: 0; padding: 0; list-style: none; border: 1px solid var(--border); border-radius: var(--radius); background: var(--card) }
.tray > li { display: grid; grid-column: 1 / -1; grid-template-columns: subgrid; gap: 0.6rem 1.5rem; align-items: center; padding: 0.75rem 1rem }
.tray > li > :nth-child(3) { justify-self: end }
.tray > li + li { border-top: 1px solid var(--border) }
.tray .parcel-note, .tray .due { font-size: 0.875rem }
.request-notes, .request-actions { display: grid; gap: 0.5rem }
.request-notes :is(.asked-note, .keeper-note) { margin: 0; font-size: 0.875rem }
.loan-heading a { justify-self: start; color: inherit; font-family: var(--font-heading); font-size: 1.1rem; font-weight: 600; text-decoration: none }
.loan-heading a:hover { text-decoration: underline }
@media (width < 48rem) {
  .tray { grid-template-columns: 1fr auto }
  .tray .loan-heading { grid-column: 1 / -1 }
}
.choices { display: grid; gap: 0.5rem; margin: 0; padding: 0; list-style: none }
.choices li { display: flex; flex-wrap: wrap; gap: 0.75rem 1.25rem; align-items: center; padding: 0.75rem 1rem; border: 1px solid var(--border); border-radius: var(--radius); background: var(--card) }
.choices li.chosen { border-color: var(--primary); box-shadow: 0 0 0 1px var(--primary) }
.choices li.muted { background: none; border-style: dashed }
.choices h3 { min-width: 4rem }
.choices .row:empty { display: none }
.effect { display: flex; flex: 1 1 16rem; gap: 0.75rem; align-items: center }
.effect > svg { flex: none; box-sizing: content-box; width: 1.15rem; height: 1.15rem; padding: 0.55rem; border-radius: 50%; color: var(--tone, var(--muted-foreground)); background: color-mix(in oklab, currentColor 13%, transparent) }
:is(.effect, .outlook):is(.own, .own_to_come) { --tone: var(--primary-text) }
:is(.effect, .outlook).clean { --tone: var(--safe) }
:is(.effect, .outlook):is(.erases, .used) { --tone: var(--at-risk) }
.outlook { padding: 0.75rem 1rem; border-radius: var(--radius); background: color-mix(in oklab, var(--tone, var(--muted-foreground)) 9%, var(--card)) }

/* Sets, and the marks in them */
.cards { display: grid; grid-template-columns: repeat(auto-fill, minmax(min(19rem, 100%), 1fr)); gap: 1rem }
:is(.set, .own-marks) > :not(dialog), .set h3, .choices h3 { margin: 0 }
.set { display: grid; gap: 0.75rem; align-content: start }
.marks-line { display: flex; gap: 0.6rem; align-items: center; padding: 0.6rem 0.75rem; border-radius: var(--radius); background: var(--muted) }
.marks-line > svg { flex: none; width: 1.25rem; height: 1.25rem }
.marks-line.protected { background: color-mix(in oklab, var(--primary) 12%, var(--card)); color: var(--primary-text) }
.marks-line.clean { background: none; border: 1px dashed var(--border) }
.own-marks { display: grid; grid-template-rows: auto 1fr auto; gap: 0.75rem; border-top: 3px solid var(--edge) }
.own-marks hgroup p { font-size: 0.85rem }
.own-marks h3 a { color: inherit; font-family: var(--font-heading); font-size: 1.1rem; text-decoration: none }
.own-marks h3 a:hover { text-decoration: underline }
.primary-edge { --edge: var(--primary) }
.success-edge { --edge: var(--safe) }
.warning-edge { --edge: var(--at-risk) }
.danger-edge { --edge: var(--destructive) }
.bookings { display: grid; gap: 0.35rem; margin: 0; padding: 0; list-style: none }
.bookings li { display: flex; flex-wrap: wrap; gap: 0 0.75rem; justify-content: space-between; align-items: baseline }

/* Signing in */
.welcome { display: grid; grid-template-columns: repeat(auto-fit, minmax(min(20rem, 100%), 1fr)); gap: 2rem 4rem; place-content: center; align-items: center; max-width: 62rem; min-height: 100dvh; margin-inline: auto; padding: 2rem 1.25rem }
.welcome h1 { font-size: clamp(2.2rem, 5vw, 3.2rem); line-height: 1.05 }
.welcome svg { width: 100%; height: auto }
.welcome .print { fill: currentColor; stroke: currentColor; stroke-width: 1 }
.welcome .pencil { fill: none; stroke: var(--primary-text); stroke-width: 2; stroke-linecap: round; stroke-linejoin: round }
.sign-in { width: 100%; max-width: 24rem; margin-inline: auto }
.signed-out { visibility: hidden }
.sign-in-again { width: 26rem; border: 0; background: none; box-shadow: none }
.sign-in-again[open] { display: grid; gap: 1rem }
.sign-in-again > .row { order: -1 }
.sign-in-again::backdrop { background: var(--background) }
fieldset[name=code], fieldset.bare { display: contents }
