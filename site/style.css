@import "stet/look";

@palette { color: #3557c9; gray: cool }

/* A tube is colored by what it holds, and the two colors differ for color-blind eyes too. */
:root {
  --candidate: light-dark(#3557c9, #8da6ff);
  --reference: light-dark(#a35200, #f5b45a);
  --font-code: ui-monospace, "SF Mono", "Cascadia Mono", Menlo, monospace;
}
.candidate { --kind: var(--candidate) }
.reference { --kind: var(--reference) }

.code { font-family: var(--font-code); font-size: 0.925em; font-weight: 600 }
.kind { display: inline-flex; align-items: center; gap: 0.45em }
.kind::before { content: ""; flex: none; width: 0.65em; height: 0.65em; border-radius: 50%; background: var(--kind) }

.account { display: flex; align-items: center; gap: 0.5rem; color: inherit; text-decoration: none }
.account > .wide-only { max-width: 24rem; overflow: hidden; white-space: nowrap; text-overflow: ellipsis }

/* Cards that are links */
.cards { display: grid; grid-template-columns: repeat(auto-fill, minmax(min(19rem, 100%), 1fr)); gap: 1rem; margin: 0; padding: 0; list-style: none }
.cards:empty { display: none }
.cards > .card { position: relative; display: flex; flex-direction: column; gap: 0.625rem; margin: 0; overflow-wrap: anywhere }
.cards > .card:hover { border-color: var(--primary) }
.cards > .card > * { margin: 0 }
.card-head { display: flex; align-items: start; justify-content: space-between; gap: 0.75rem }
.card-head h3 { margin: 0; font-size: 1rem }
.card-head .badge { flex: none }
.cards > .card > .foot { margin-top: auto; padding-top: 0.25rem }
.card-link { color: inherit; text-decoration: none }
.card-link::after { content: ""; position: absolute; inset: 0 }

.alert.full { max-width: none }
.chores { display: grid; gap: 0.5rem; padding: 0; list-style: none }
.chores > li { display: flex; flex-wrap: wrap; justify-content: space-between; gap: 0.25rem 1rem; max-width: none; margin: 0 }

/* A comparison */
.codes { display: flex; flex-wrap: wrap; align-items: center; gap: 0.25rem }
.codes > .code { padding: 0.05rem 0.4rem; border-radius: 0.3rem; background: color-mix(in oklab, var(--kind) 11%, transparent); color: var(--kind); font-size: 0.8125rem }
.notes { margin: 0; max-width: 48rem; white-space: pre-wrap; overflow-wrap: anywhere }
h1, hgroup > p { overflow-wrap: anywhere }
#differences ul, #losses :is(ul, p) { max-width: none; margin: 0.25rem 0 0; overflow-wrap: anywhere }
#canceled { flex-wrap: wrap; align-items: center; justify-content: space-between }
.columns:has(> .samples) { --column-width: 18rem }
.columns > .samples { flex-grow: 1.75; min-width: auto; max-width: 100% } /* A wide table sends the rack below it. */
.samples + section { max-width: 40rem }
.samples td.wrap .muted { white-space: nowrap }
.steps { display: grid; grid-template-columns: repeat(auto-fit, minmax(9rem, 1fr)); gap: 1rem 0.5rem; padding: 0; list-style: none }
.steps > li { display: grid; align-content: start; margin: 0; padding-top: 0.5rem; border-top: 4px solid var(--border); color: var(--muted-foreground); font-weight: 500 }
.steps > .done { border-color: var(--primary); color: var(--foreground) }
.steps small { color: var(--muted-foreground); font-weight: 400 }

/* A table of tubes has to show all of its columns, since the last one says which have failed.
   A name gets a whole line up to its max-width, and wraps if it's longer and there's no more room. */
.fitted .name, .fitted td.wrap { white-space: normal; overflow-wrap: anywhere; hyphens: none }
.fitted .name { display: block; width: max-content; min-width: 100%; max-width: 8rem }
.fitted .name.code { max-width: 15rem }
.fitted td.wrap { min-width: 6em; max-width: 24em }
@media print {
  .fitted :is(table, small) { font-size: 0.75rem }
  .fitted :is(th, td) { padding-inline: 0.375rem }
  .fitted .name { max-width: 9vw }
  .fitted .name.code { max-width: 21vw }
  .fitted tr { break-inside: avoid }
}

/* Failed tubes. The buttons stay under the top bar while a long tube list scrolls. */
#tubes > header:has(button) { position: sticky; top: 3.25rem; z-index: 3; padding-block: 0.5rem; background: var(--background) }
.result small { display: block }

/* Forms */
.form-dialog { width: 32rem }
.form-dialog > h2 { margin-bottom: 1rem }
.pair { display: grid; grid-template-columns: 1fr 1fr; gap: 1rem }
.picker { display: grid; gap: 0.375rem; min-width: 0; margin: 0; padding: 0; border: 0 }
.picker > small:not(.field-error) { color: var(--muted-foreground) }
.draft:has(> button) { padding: 0.75rem 1rem; border: 1px solid var(--border); border-radius: var(--radius) }
.draft > button + button { margin-inline-start: 0.5rem }

/* Enter takes a picker's first option, so `after_typed` in design_picker.stet puts what was typed there.
   It's hidden because it isn't a suggestion. Without that option, Enter would pick another design. */
[role=option]:has(> .as-typed) { display: none }
.picker .chip .code { color: var(--kind) }
.picker .chip .unknown { color: var(--destructive); text-decoration: line-through }

/* Ordering */
form.order { display: grid; grid-template-columns: minmax(0, 3fr) minmax(0, 2fr); align-items: start; gap: 2rem; max-width: none }
@media (max-width: 52rem) { form.order { grid-template-columns: minmax(0, 1fr) } }
#lost ul { display: grid; gap: 0.375rem; max-height: 24rem; overflow-y: auto; margin: 0; padding: 0.25rem; list-style: none }
#lost li > * { margin: 0 }
#lost li { display: flex; flex-wrap: wrap; align-items: baseline; gap: 0 1rem; margin: 0; overflow-wrap: anywhere }
.order aside > button { width: 100% }

/* Signing in */
.welcome { display: grid; grid-template-columns: repeat(auto-fit, minmax(min(20rem, 100%), 1fr)); align-content: center; align-items: center; gap: 2rem 4rem; max-width: 62rem; min-height: 100dvh; margin-inline: auto; padding: 1.5rem }
.welcome h1 { font-size: 2.25rem; line-height: 1.15 }
.wordmark { display: flex; align-items: center; gap: 0.5rem; color: var(--primary-text); font-size: 1.125rem; font-weight: 700 }
.notice { margin: 3rem auto; max-width: 36rem }
.notice h1 { font-size: 1.25rem }
.sign-in { width: 100%; max-width: 24rem; margin-inline: auto }
.sign-in-details { max-width: 28rem }
.signed-out { visibility: hidden }
.sign-in-again { width: 26rem; border: 0; background: none; box-shadow: none }
.sign-in-again[open] { display: grid; gap: 1rem }
.sign-in-again > .row { order: -1 }
.sign-in-again::backdrop { background: var(--background) }
fieldset[name=code] { display: contents }

@media print { .screen-only, .draft { display: none } }
