@import "stet/look";

@palette { color: #1d4f91 }

/* Many of the people who use this have low vision or an unsteady hand, so all is a size larger. */
:root { --font-size: 1rem; --spacing: 4.5px; --radius: 0.5rem }

/* The frame */
.skip-link { position: absolute; z-index: 100; inset: -10rem auto auto 1rem; padding: 0.75rem 1rem; background: var(--card) }
.skip-link:focus { top: 0.5rem }
#content { outline: none; overflow-wrap: anywhere }

/* A participant's screens are larger again, and have buttons that are easy to see and to hit. */
.participant > main { max-width: 54rem; font-size: 1.125rem }
.participant > main :is(button, .button) { min-height: 2.75rem; padding-inline: 1.125rem; font-size: inherit }
.participant > main button:not(.primary) { border: 1px solid var(--input); background: var(--card) }
.participant > main h2 { font-size: 1.375rem }
.participant > main small, .participant > header > nav > a { font-size: 1rem }
.participant > main form { max-width: none }

/* Someone who magnifies the screen may never see what's at its far edge. */
.participant > main footer { justify-content: flex-start }

.catalog-links { display: flex; gap: 1.5rem; border-bottom: 1px solid var(--border) }
.catalog-links > a { padding-block: 0.5rem; color: var(--muted-foreground); text-decoration: none }
.catalog-links > a[aria-current] { border-bottom: 3px solid var(--primary-text); color: var(--foreground); font-weight: 600 }
.short-form { max-width: 30rem }

/* Signing in */
body:has(.welcome) { background: var(--selected) }
.welcome { display: grid; grid-template-columns: repeat(auto-fit, minmax(min(20rem, 100%), 1fr)); gap: 3rem; align-content: center; align-items: center; max-width: 64rem; min-height: 100dvh; margin-inline: auto; padding: 1.5rem }
.welcome > .stack { --gap: 1.5rem }
.welcome h1 { font-size: clamp(1.75rem, 4vw, 2.5rem); line-height: 1.15 }
.welcome .brand { display: flex; gap: 0.5rem; align-items: center; font-size: 1.25rem; font-weight: 700; text-decoration: none }
.sign-in { width: 100%; max-width: 26rem; margin-inline: auto }
.signed-out { visibility: hidden }
.sign-in-again { width: 26rem; border: 0; background: none; box-shadow: none }
.sign-in-again[open] { display: grid; gap: 1rem }
.sign-in-again > .row { order: -1 }
.sign-in-again::backdrop { background: var(--background) }
fieldset[name=code] { display: contents }

/* A numbered list of steps */
.steps { display: grid; gap: 0.75rem; margin: 0; padding: 0; list-style: none; counter-reset: step }
.steps > li { display: flex; gap: 0.75rem; align-items: baseline; margin: 0; counter-increment: step }
.steps > li::before { content: counter(step); flex: none; width: 1.75rem; border-radius: 50%; background: color-mix(in srgb, var(--primary) 14%, transparent); color: var(--primary-text); font-size: 0.875rem; font-weight: 700; line-height: 1.75rem; text-align: center }

/* What a step demands */
.demands { display: flex; flex-wrap: wrap; gap: 0.375rem; margin: 0.375rem 0 0; padding: 0; list-style: none }
.demands > li { margin: 0; white-space: normal }
dialog.roomy { width: 44rem }
.demand-choices { columns: 17rem; gap: 1.5rem }
.demand-choices legend { font-weight: 600 }
.demand-choices > fieldset { margin-bottom: 1rem; break-inside: avoid }

/* Merging two steps */
.merge > p { margin: 0 }
.merge dd:not(:last-child) { margin-bottom: 0.75rem }

/* Methods */
.method { display: flex; flex-direction: column; gap: 1rem }
.method > * { margin: 0 }
.method > footer { padding-top: 0.5rem }
.method > .muted { margin-top: -0.625rem; white-space: pre-line }
.method > header { display: flex; flex-wrap: wrap; gap: 0.5rem 1rem; align-items: center; justify-content: space-between }
.method-grid { display: grid; grid-template-columns: repeat(auto-fill, minmax(min(26rem, 100%), 1fr)); gap: 1.25rem }
.method-grid .method > footer { justify-content: flex-start; margin-top: auto }
.reach { display: grid; gap: 0.25rem; padding-bottom: 1rem; border-bottom: 1px solid var(--border) }
.reach > .bar { margin-bottom: 0.25rem }
.reach > p { margin: 0 }
.method-form { max-width: 48rem }
.chosen-step { display: flex; flex: 1; gap: 0.5rem; align-items: center; justify-content: space-between; padding-block: 0.375rem }
.step-picker > :first-child { flex: 1 1 16rem; width: auto }

/* A box to tick, whose whole row can be pressed */
.choices { display: grid; gap: 0.5rem }
.choices > legend { margin-bottom: 0.5rem; font-size: 1.125rem; font-weight: 600 }
.choice { display: flex; gap: 0.875rem; align-items: center; padding: 0.75rem 1rem; border: 1px solid var(--input); border-radius: var(--radius); cursor: pointer }
.choice:has(:checked) { border-color: var(--primary); background: var(--selected) }
.choice > input { flex: none; width: 1.5rem; height: 1.5rem; margin: 0 }
.choice small { display: block; font-weight: 400 }
.choice .badge { margin-inline-start: auto }
.privacy { display: flex; gap: 0.5rem; align-items: center; font-weight: 500 }

/* A participant's plan */
.headline h1 { font-size: clamp(1.625rem, 4vw, 2.125rem); line-height: 1.2 }
.headline p { margin-top: 0.5rem; font-size: 1.125rem }
.alert.lapse { flex-direction: column }
.ruled-out p { margin: 0.25rem 0 0 }
.method.chosen { border-color: var(--success-mark); box-shadow: 0 0 0 1px var(--success-mark) }

/* Bars, and the keys to their colors. Each figure is also given in words. */
.bar { display: flex; gap: 2px; height: 0.75rem; overflow: hidden; border-radius: 0.375rem; background: var(--secondary) }
.bar > span { background: var(--tone); forced-color-adjust: none; print-color-adjust: exact }
.key { display: flex; flex-wrap: wrap; gap: 0.25rem 1rem; color: var(--muted-foreground) }
.key > *::before { content: ""; display: inline-block; width: 0.625rem; height: 0.625rem; margin-inline-end: 0.375rem; border-radius: 2px; background: var(--tone); forced-color-adjust: none }
.stuck { --tone: var(--destructive) }
.blocked { --tone: var(--warning-mark) }
.moved { --tone: var(--success-mark) }
.ready { --tone: var(--chart-1) }
.unanswered { --tone: var(--input) }
.highlights { --column-width: 22rem }
.progress > .bar { height: 1.5rem }

/* Barriers */
.barriers { display: grid; gap: 1.25rem; margin: 0; padding: 0; list-style: none }
.barriers > li { margin: 0 }
.barriers > li > .payoff { margin-block: 0.375rem 0; margin-inline-start: 2.75rem }
.barrier { display: grid; grid-template-columns: 2rem 1fr auto; gap: 0.375rem 0.75rem; align-items: baseline }
.barrier > .rank { color: var(--muted-foreground); font-size: 1.375rem; font-weight: 700; line-height: 1 }
.barrier > .count { white-space: nowrap }
.barrier > :is(.bar, .key) { grid-column: 2 / -1 }
.barrier-details { display: flex; flex-wrap: wrap; gap: 0.5rem 1rem; align-items: start; margin-inline-start: 2.75rem }
.barrier-details > .facts { flex: 1 1 20rem }
.barrier-details > .payoff { flex-basis: 100%; margin: 0 }
.facts { display: grid; grid-template-columns: max-content 1fr; gap: 0.25rem 1rem; align-items: baseline; margin: 0 }
.facts.card { gap: 0.625rem 2rem }
.facts > dt { grid-column: 1; color: var(--muted-foreground); font-weight: 400 }
.facts > dd { grid-column: 2; margin: 0 }
.payoff { color: var(--success); font-weight: 600 }

/* How long a participant has */
.deadline { display: flex; flex-wrap: wrap; gap: 0.75rem 1rem; align-items: center; padding: 1rem 1.25rem; border-radius: var(--radius); background: var(--selected) }
.deadline.passed { background: var(--warning-soft) }
.deadline > svg { width: 1.75rem; height: 1.75rem }
.deadline > div { flex: 1 1 14rem }
.deadline p { margin: 0 }

/* Tables of participants */
.email, .request { display: block; color: var(--muted-foreground) }
.request, .status { white-space: normal }
.badge.aside { margin-inline-start: 0.25rem }

@media (max-width: 40rem) {
  .barrier-details { margin-inline-start: 0 }
  .step-list > li { flex-wrap: wrap }
  .step-list > li > div { flex-basis: 100% }
  .facts { grid-template-columns: 1fr }
  .facts > dd { grid-column: 1 }
}
