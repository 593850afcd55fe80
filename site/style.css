@import "stet/look";

/* Bottle green for the frame, and lamplight for whatever has been reached. */
@palette { color: #006a4e; gray: warm }

:root { --radius: 10px; --font-size: 15px; --night: #0c1f26; --lamp: #ffd45e }

/* The frames */
.shell > main.flow { max-width: 86rem }
@media (min-width: 60rem) { .shell > header { padding-inline: max(2.5rem, 50vw - 40.5rem) } }
main :is(h1, h2, p) { overflow-wrap: anywhere } /* A name needn't have any spaces. */
.brand svg { color: var(--lamp) }
.account-link { color: inherit; text-decoration: none; flex-wrap: nowrap }
@media (max-width: 60rem) { .account-link > :last-child { display: none } }

/* On a tablet, the foreman's six links only fit the bar without their icons. */
@media (48rem < width < 60rem) { .shell > header nav svg { display: none } }

.doorway { display: grid; min-height: 100dvh; grid-template-columns: 1fr 1fr }
.doorway > header {
  display: grid; place-content: center; justify-items: center; gap: 0.75rem; padding: 2rem;
  color: #dce9e6; text-align: center;
  background: radial-gradient(circle at 50% 42%, #ffd45e30, transparent 16rem), var(--night);
}
.doorway > header svg { width: 4rem; height: 4rem; color: var(--lamp) }
.doorway > header strong { font-size: 1.9rem; color: white }
.doorway > header p { max-width: 22rem }
.doorway > main { place-self: center; width: min(100%, 27rem); padding: 1.5rem }

@media (max-width: 48rem) {
  .doorway { grid-template: auto 1fr / 1fr }
  .doorway > main { align-self: start }
}

/* Signing in */
.sign-in { width: 100%; max-width: 24rem; margin-inline: auto }
.signed-out { visibility: hidden }
.sign-in-again { width: 26rem; border: 0; background: none; box-shadow: none }
.sign-in-again[open] { display: grid; gap: 1rem }
.sign-in-again > .row { order: -1 }
.sign-in-again::backdrop { background: var(--background) }
fieldset[name=code] { display: contents }

/* Jobs */
.job-link { display: inline-flex; align-items: center; gap: 0.5rem; vertical-align: top }
.job-link svg { flex: none; color: var(--muted-foreground) }
.badge.lit { background: var(--lamp); color: #443000 }
.badge.claimed { background: light-dark(#dcefff, #12344d); color: light-dark(#0b5389, #9bd4ff) }
.badge.finished { background: light-dark(#ece4ff, #32275a); color: light-dark(#5334ad, #cdbcff) }
.badge.cut-off { background: light-dark(#ffe3da, #522419); color: light-dark(#a32f0e, #ffb09a) }

h1 .badge { vertical-align: middle; letter-spacing: normal }
.list .job-link { color: inherit; font-weight: 500; text-decoration: none; overflow-wrap: anywhere }
.list .job-link:hover { text-decoration: underline }
.steps:not(:has(*)) { display: none }
.fault { display: block; color: var(--destructive); overflow-wrap: anywhere }
.note { white-space: pre-line }

.phone-form { max-width: 26rem }
.phone-form > button { align-self: end }
main > form.card { max-width: 40rem }
form .remove { margin-inline-end: auto; color: var(--destructive) }
.kinds { display: flex; flex-flow: row wrap; gap: 0.5rem 1.5rem }
.field-pair { display: grid; grid-template-columns: repeat(auto-fit, minmax(12rem, 1fr)); gap: 1rem }

.agenda { --gap: 1.25rem; align-content: start }
.job-line { flex-wrap: wrap }
.job-line > div:first-child { flex: 1 1 11rem }
.job-line > .steps { flex: none; max-width: 100% }
.job-line .job-link { margin-inline-end: 0.5rem }
.job-line .remark { color: var(--primary-text) }

/* The board */
.board { display: grid; gap: 1.5rem; align-items: start; margin-top: 1.5rem; grid-template-columns: minmax(0, 1fr) }
@media (min-width: 62rem) { .board:has(aside) { grid-template-columns: 21rem minmax(0, 1fr) } }

/* On a phone, the drawing comes straight after the path that it marks. */
@media (max-width: 61.99rem) {
  .board > aside { display: contents }
  .best-paths { order: 1 }
  .stats { grid-template-columns: repeat(4, auto); gap: 0.9rem }
  .stats dt, .stats dd + dd { font-size: 0.75rem }
  .stats dt + dd { font-size: 1.4rem; white-space: nowrap }
}

.recommendation .steps > button:not(.primary) { background: var(--lamp); color: #443000 }
.recommendation { border-color: light-dark(#ecc75c, #6b5716); background: light-dark(#fff8df, #272208) }
.recommendation ol { max-height: 19rem; overflow: hidden auto }
.recommendation h2 { font-size: 1.5rem }
.eyebrow { color: var(--warning); font-size: 0.75rem; font-weight: 700; letter-spacing: 0.07em; text-transform: uppercase }

.best-paths > .row { margin: 0.5rem 0.6rem }
.best-paths button {
  display: grid; grid-template-columns: auto 1fr auto; align-items: center; gap: 0.75rem;
  width: 100%; padding: 0.5rem 0.6rem; border-radius: var(--radius); text-align: start; overflow-wrap: anywhere;
}
.best-paths button:hover, .best-paths [aria-pressed=true] { background: var(--secondary) }
.best-paths strong { display: block; font-weight: 500 }
.rank { display: grid; flex: none; place-content: center; width: 1.6rem; height: 1.6rem; border-radius: 50%; background: var(--accent); font-size: 0.8rem; font-weight: 700 }
[aria-pressed=true] .rank { background: var(--lamp); color: #443000 }
.best-paths > a { display: inline-block; margin: 0.5rem 0.6rem }

/* Looking ahead */
.turns > li { flex-wrap: wrap }
.turns > li > div { flex: 1 1 16rem }
.so-far p { margin-top: 0.25rem; color: var(--muted-foreground); font-size: 0.85rem }
.lit-bar { display: flex; height: 0.7rem; overflow: hidden; border-radius: 1rem; background: var(--accent) }
.lit-bar span { background: var(--lamp) }
.lit-bar span + span { background: #e08a00 }

/* The work order */
.order-progress { --gap: 0.5rem }
.order-progress strong { font-size: 1.25rem }
.order-progress p { color: var(--muted-foreground) }
.order-lists { --column-width: 17rem; align-items: start }
.order-lists li { align-items: baseline }
.order-lists .job-number { flex: none; min-width: 3.2rem; font-size: 0.85rem }
.order-lists .number { flex: none }
.picker { display: grid; gap: 0.375rem; align-content: start; overflow-wrap: anywhere }
.picker :is(.chip, [role=option]) { height: auto; white-space: normal }
.drafting { scroll-margin-top: 4rem }
.order-card { --gap: 0.5rem }
.order-card [aria-pressed=true] { background: var(--lamp); color: #443000 }
.badge + .in-order { margin-inline-start: 0.375rem }
