@import "stet/look";

@palette { color: #2f6046; gray: warm }

:root {
  --font-heading: "Iowan Old Style", "Palatino Linotype", Palatino, Charter, Georgia, serif;
  --bark: #2b2118;
  --sapwood: #f0dfc0;
  --heartwood: light-dark(#9a5524, #dfa06a);
  --paper: light-dark(#f7f2e8, #211d18);
}

/* The frame */
.shell > header { background: var(--paper) }
.brand { font: 600 1.05rem/1.15 var(--font-heading); height: auto }
.rings { width: 2.25rem; height: 2.25rem; flex: none; color: var(--heartwood) }
.account { height: auto; padding-block: .375rem; text-align: start }
.account small { display: block; color: var(--muted-foreground); font-weight: 400 }
h1 { font-size: 1.85rem }
h2 { font: 600 1.25rem/1.25 var(--font-heading) }
h1, h2, h3 { overflow-wrap: anywhere }

/* These space their parts with a gap. */
:is(.usage, .mark, .report, .doorway > aside, .changed) :is(p, h2, h3, header) { margin: 0 }

/* Signing in */
.doorway { display: grid; min-height: 100dvh; grid-template-columns: 5fr 6fr }
.doorway > aside { display: grid; gap: 1.25rem; align-content: center; padding: 10%; background: var(--bark); color: var(--sapwood); font-size: 1.1rem }
.doorway .rings { width: 7rem; height: 7rem; color: #dfa06a }
.doorway .title { font: 600 clamp(2rem, 4vw, 3.25rem)/1.1 var(--font-heading) }
.doorway > main { place-self: center; width: min(26rem, 100%); padding: 1.5rem 1rem }
.sign-in { width: 100%; max-width: 24rem; margin-inline: auto }
.signed-out { visibility: hidden }
.sign-in-again { width: 26rem; border: 0; background: none; box-shadow: none }
.sign-in-again[open] { display: grid; gap: 1rem }
.sign-in-again > .row { order: -1 }
.sign-in-again::backdrop { background: var(--background) }
fieldset[name=code] { display: contents }

@media (width < 48rem) {
  .doorway { grid-template: auto 1fr / 1fr }
  .doorway .rings { width: 3.5rem; height: 3.5rem }
}

/* A refusal is drawn inside the frame when someone is signed in. */
.shell .doorway { display: block; min-height: 0 }
.shell .doorway > aside { display: none }

/* Forms */
.measure { max-width: 42rem }
.pair { display: grid; gap: 1rem; grid-template-columns: repeat(auto-fit, minmax(14rem, 1fr)) }
.field { display: grid; gap: .375rem; align-content: start }
.pair input { width: 100% }
.field > small { color: var(--muted-foreground) }

/* Usages and species */
.latin { font: italic 1.07em var(--font-heading) }
:is(a.latin, .usage h3 a, .senses dt a) { color: inherit; text-decoration: none }
:is(a.latin, .usage h3 a, .senses dt a):hover { text-decoration: underline }
.cards { display: grid; gap: 1rem; grid-template-columns: repeat(auto-fill, minmax(min(24rem, 100%), 1fr)) }
.usage { display: flex; flex-direction: column; gap: .75rem; overflow-wrap: anywhere }
.usage > header { display: flex; gap: .75rem; align-items: baseline; justify-content: space-between }
.usage h3 { font-size: 1.15rem }
.usage h3 .muted { font-weight: 400 }
.species-list { display: flex; flex-wrap: wrap; gap: .375rem; margin: 0; padding: 0; list-style: none }
.species-list > li { padding: .15rem .6rem; border-radius: var(--radius); background: var(--paper) }
.source { color: var(--muted-foreground) }
.source cite { color: var(--foreground); font-style: normal; white-space: pre-line }
.trail { color: var(--muted-foreground); font-size: .8125rem }
.usage > footer { display: flex; flex-wrap: wrap; gap: .5rem; margin-top: auto }
.trail blockquote { padding-inline-start: .75rem; border-inline-start: 2px solid var(--heartwood); margin: .5rem 0 0; color: var(--foreground); font-size: var(--font-size); white-space: pre-line }
.usage .trail blockquote + p { margin-top: 1rem }
.effect { display: grid; gap: .25rem; padding-top: .75rem; border-top: 1px solid var(--border) }

/* The papers */
.papers { display: grid; gap: .625rem; background: var(--paper) }
.line { display: grid; gap: .625rem; grid-template-columns: 10rem 3fr 2fr 2.25rem; align-items: center }
.line > * { min-width: 0 }
.line :is(input, select) { width: 100% }
.line.headings { color: var(--muted-foreground); font-size: .8125rem; font-weight: 500 }
.how-to { display: grid; gap: 1.5rem; grid-template-columns: repeat(auto-fit, minmax(14rem, 1fr)); margin-top: 2rem }
.how-to > div { padding-top: .75rem; border-top: 2px solid var(--heartwood) }
.how-to p { margin-top: .35rem; color: var(--muted-foreground) }

@media (width < 40rem) {
  .line { grid-template-columns: 1fr 1fr; padding-bottom: .75rem; border-bottom: 1px solid var(--border) }
  .line > button { grid-area: 1 / 2; justify-self: end }
  .line.headings { display: none }
}

/* The result of a check */
.report, .report > section { display: grid; grid-template-columns: minmax(0, 1fr) }
.report { gap: 1.75rem; margin-top: 1.25rem; overflow-wrap: anywhere }
.report > section { gap: .75rem }
.report[aria-busy=true] { opacity: .4; transition: opacity .2s .3s }
.verdict { --tone: var(--warning); display: flex; flex-wrap: wrap; gap: 1.5rem; padding: 1.5rem; border-inline-start: 5px solid var(--tone); border-radius: var(--radius); background: color-mix(in srgb, var(--tone) 8%, var(--background)) }
.verdict-success { --tone: var(--success) }
.verdict-danger { --tone: var(--destructive) }
.verdict > .stack { flex: 1 1 20rem; align-content: start }
.verdict h2 { display: flex; gap: .6rem; align-items: center; font-size: 1.5rem }
.verdict h2 svg { flex: none; width: 1.6rem; height: 1.6rem; color: var(--tone) }
.offered { display: flex; flex-wrap: wrap; gap: .5rem; margin: 0; padding: 0; list-style: none }
.offered > li { padding: .5rem .85rem; border: 1px solid var(--border); border-radius: var(--radius); background: var(--card) }
.offered .latin { font-size: 1.15rem }
.old-name { display: block; margin-top: .25rem }
.clashes { display: grid; gap: .5rem; margin: 0; padding: 0; list-style: none }
.unknown { padding: 1.25rem 1.5rem .5rem; border: 1.5px dashed var(--warning); border-radius: var(--radius) }
.unknown li p { color: var(--muted-foreground) }
.fit { display: inline-flex; vertical-align: middle; gap: .35rem; align-items: center }
@media screen { .comparison .pin-first { max-height: 80dvh } }
.comparison th { white-space: normal; overflow-wrap: normal }
tr:has(.fits-all) { --row-background: color-mix(in srgb, var(--success) 8%, var(--background)) }
.evidence { display: grid; gap: 1.25rem; grid-template-columns: repeat(auto-fill, minmax(min(17rem, 100%), 1fr)) }
.evidence > div { display: grid; gap: .5rem; align-content: start; padding-inline-start: .85rem; border-inline-start: 2px solid var(--heartwood) }
.evidence small { display: block }

/* The dictionary */
.senses { display: grid; gap: 0 }
.senses > div { display: grid; gap: .5rem 1rem; grid-template-columns: minmax(6rem, 1fr) 4fr; align-items: baseline; padding-block: .75rem; border-bottom: 1px solid var(--border); overflow-wrap: anywhere }
.senses dt { font-size: 1rem; color: var(--heartwood); font-weight: 600 }
.senses dd { margin: 0 }
.senses dt .muted { font-weight: 400 }

/* Marks */
.mark-icon { display: inline-flex; margin-inline-start: .4rem; color: var(--warning); vertical-align: -.15em }
.mark-icon svg { fill: currentColor }
.mark { display: grid; gap: .5rem; align-content: start; padding: 1rem 1.25rem; border: 1px solid color-mix(in srgb, var(--warning) 45%, transparent); border-radius: var(--radius); overflow-wrap: anywhere }
.mark > p { white-space: pre-line }
.mark > .row .latin { font-size: 1.15rem }
.listed-mark + .listed-mark { margin-top: .25rem }
.offered > .is-marked { border-color: var(--warning) }

/* Shipments */
.note { white-space: pre-line; overflow-wrap: anywhere }
.changed { width: 100%; align-items: center }
.records > li { align-items: baseline }

@media print {
  .screen-only, .usage > footer { display: none }
  .verdict, .unknown, .mark, .evidence > div { break-inside: avoid }
}
