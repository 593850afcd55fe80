@import "stet/look";

/* Bottle green for the frame, and lamplight for whatever has been reached. */
@palette { color: #006a4e; gray: warm }

:root { --radius: 10px; --night: #0c1f26; --lamp: #ffd45e }

/* The frames */
.shell > main.flow { max-width: 86rem }
@media (min-width: 60rem) { .shell > header { padding-inline: max(2.5rem, 50vw - 40.5rem) } }
.brand svg { color: var(--lamp) }
.account-link { color: inherit; text-decoration: none; flex-wrap: nowrap }

.doorway { display: grid; min-height: 100dvh; grid-template-columns: 1fr 1fr }
.doorway > header {
  display: grid; place-content: center; justify-items: center; gap: 0.75rem; padding: 2rem;
  color: #dce9e6; text-align: center;
  background: radial-gradient(circle at 50% 42%, #ffd45e30, transparent 16rem), var(--night);
}
.doorway > header svg { width: 4rem; height: 4rem; color: var(--lamp) }
.doorway > header strong { font-size: 1.9rem; color: white }
.doorway > header p { max-width: 22rem }
.doorway > main { place-self: center; width: min(100%, 27rem); padding: 1.5rem }

@media (max-width: 48rem) {
  .doorway { grid-template: auto 1fr / 1fr }
  .doorway > main { align-self: start }
}

/* Signing in */
.sign-in { width: 100%; max-width: 24rem; margin-inline: auto }
.signed-out { visibility: hidden }
.sign-in-again { width: 26rem; border: 0; background: none; box-shadow: none }
.sign-in-again[open] { display: grid; gap: 1rem }
.sign-in-again > .row { order: -1 }
.sign-in-again::backdrop { background: var(--background) }
fieldset[name=code] { display: contents }

/* Jobs */
.job-link { display: inline-flex; align-items: center; gap: 0.5rem; vertical-align: top }
.job-link svg { flex: none; color: var(--muted-foreground) }
.badge.lit { background: var(--lamp); color: #443000 }
.badge.claimed { background: light-dark(#dcefff, #12344d); color: light-dark(#0b5389, #9bd4ff) }
.badge.finished { background: light-dark(#ece4ff, #32275a); color: light-dark(#5334ad, #cdbcff) }
.badge.cut-off { background: light-dark(#ffe3da, #522419); color: light-dark(#a32f0e, #ffb09a) }

h1 .badge { vertical-align: middle; letter-spacing: normal }
.list .job-link { color: inherit; font-weight: 500; text-decoration: none; overflow-wrap: anywhere }
.list .job-link:hover { text-decoration: underline }
.steps:not(:has(*)) { display: none }
.fault { display: block; color: var(--destructive); overflow-wrap: anywhere }
.note { white-space: pre-line; overflow-wrap: anywhere }

.plan-form { max-width: 40rem }
.plan-form .remove { margin-inline-end: auto; color: var(--destructive) }
.kinds { display: flex; flex-flow: row wrap; gap: 0.5rem 1.5rem }
.field-pair { display: grid; grid-template-columns: repeat(auto-fit, minmax(12rem, 1fr)); gap: 1rem }
