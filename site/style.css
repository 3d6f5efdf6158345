@import "stet/look";

/* The build works out the page's colors from this one. Green and orange are kept for points toward
   the truth and away from it. */
@palette { color: #1f5fae; gray: cool }

:root {
  --font-heading: Charter, "Iowan Old Style", "Bitstream Charter", Cambria, Georgia, serif;
  scroll-padding-top: 5rem;
}

h1 { font-size: clamp(1.5rem, 3vw, 2.1rem); line-height: 1.15; overflow-wrap: anywhere }
.prose { white-space: pre-wrap; overflow-wrap: anywhere }

/* These are spaced by their own gaps, and not by the look's margins. */
:where(.story > section, .post, .verdict, .my-number, .office-numbers, .blind-start .empty) > * { margin-block: 0 }

/* Signing in */
.sign-in { width: 100%; max-width: 24rem; margin-inline: auto }
.welcome { display: grid; grid-template-columns: repeat(auto-fit, minmax(min(20rem, 100%), 1fr)); place-content: center; align-items: center; gap: 2.5rem 4rem; max-width: 60rem; min-height: 100dvh; margin-inline: auto; padding: 2rem 1.25rem }
.welcome > .stack > svg { width: 3rem; height: 3rem; color: var(--primary-text) }
.welcome h1 { font-size: clamp(2rem, 4vw, 2.7rem) }
.welcome h1 + p { font-size: 1.1rem }
.steps { display: grid; gap: 1.1rem; margin: 0.5rem 0 0; padding: 0; list-style: none; counter-reset: step }
.steps li { position: relative; margin: 0; padding-left: 2.6rem; color: var(--muted-foreground); counter-increment: step }
.steps li::before { content: counter(step); position: absolute; left: 0; display: grid; place-items: center; width: 1.7rem; height: 1.7rem; border: 2px solid var(--chart-1); border-radius: 50%; color: var(--foreground); font-weight: 650 }
.steps strong { display: block; color: var(--foreground) }
.signed-out { visibility: hidden }
.sign-in-again { width: 26rem; border: 0; background: none; box-shadow: none }
.sign-in-again[open] { display: grid; gap: 1rem }
.sign-in-again > .row { order: -1 }
.sign-in-again::backdrop { background: var(--background) }
fieldset[name=code] { display: contents }

/* The board */
.cards { display: grid; grid-template-columns: repeat(auto-fill, minmax(min(20rem, 100%), 1fr)); gap: 1rem; padding: 0; list-style: none }
.cards > li { position: relative; display: flex; flex-direction: column; gap: 0.7rem; margin: 0 }
.cards > li > * { margin-block: 0 }
.cards > li:hover, .cards > li:focus-within { border-color: var(--ring) }
.cards h3 { flex: 1; font: 700 1.2rem/1.25 var(--font-heading); overflow-wrap: anywhere }
.cards h3 a, .settled h3 a { color: inherit; text-decoration: none }
.cards h3 a::after { content: ""; position: absolute; inset: 0 }
.cards dl { display: flex; gap: 2rem }
.cards dt { font-size: 0.8rem; color: var(--muted-foreground) }
.cards dd { margin: 0; font: 700 1.7rem/1.2 var(--font-heading) }
.cards dl > div + div dd { color: var(--primary-text) }
.cards footer { display: flex; flex-wrap: wrap; align-items: center; justify-content: space-between; gap: 0.4rem; min-height: 1.5rem }
.sealed { display: flex; align-items: center; gap: 0.6rem; padding: 1.35rem 0.9rem; border-radius: var(--radius); background: var(--muted); color: var(--muted-foreground) }
.settled > li { display: grid; grid-template-columns: minmax(0, 1fr) minmax(0, 1fr); gap: 0.6rem 2rem; align-items: center; padding-block: 0.9rem }
.settled > li > div { display: grid; gap: 0.3rem }
.settled > li > div > * { margin: 0 }
.settled h3 { font: 700 1.05rem/1.3 var(--font-heading); overflow-wrap: anywhere }
.settled h3 a:hover { text-decoration: underline }
.best-post { display: grid; gap: 0.15rem; padding-left: 0.8rem; border-left: 3px solid var(--success-mark); color: inherit; text-decoration: none; overflow-wrap: anywhere }

/* Posing a question */
.asking { display: flex; flex-wrap: wrap; align-items: start; gap: 2rem 3rem }
.asking form { flex: 3 1 24rem; max-width: none }
.asking .steps { flex: 2 1 16rem }

/* A question's heading */
.question-heading { align-items: start }
.question-heading hgroup { flex: 1 1 28rem; display: grid; gap: 0.45rem }
.question-heading .prose { max-width: 48rem; color: var(--foreground) }
.timing { display: flex; flex-wrap: wrap; align-items: center; gap: 0.3rem 0.6rem; font-size: 0.85rem; color: var(--muted-foreground) }
.badge.did-not { background: light-dark(#ece6fb, #322a52); color: light-dark(#53389e, #cdbdfb) }
.verdict { display: grid; gap: 0.2rem; padding: 1rem 1.25rem; border-radius: var(--radius); background: var(--selected) }
.verdict strong { font: 700 1.35rem var(--font-heading); color: var(--primary-text) }
.settling { width: 32rem }
.settling select { width: 100%; min-width: 0 }
.chosen-time { display: flex; flex-wrap: wrap; align-items: center; justify-content: space-between; gap: 0.5rem }
.chosen-time p { margin: 0; font-weight: 550 }
.verdict small { color: var(--muted-foreground); overflow-wrap: anywhere }

/* The room: the story down the page, and the numbers beside it */
.room { display: grid; grid-template-columns: minmax(0, 1fr) 17.5rem; gap: 2.5rem; margin-top: 1.75rem; align-items: start }
.room > aside { order: 1; position: sticky; top: 4.5rem; display: grid; gap: 1rem; max-height: calc(100dvh - 5.5rem); overflow-y: auto }
.story { display: grid; grid-template-columns: minmax(0, 1fr); gap: 2.5rem }
.story > section { display: grid; grid-template-columns: minmax(0, 1fr); gap: 0.9rem }
.story > section > header { display: flex; flex-wrap: wrap; align-items: end; justify-content: space-between; gap: 0.6rem }
.story h2 { font-size: 1.3rem }
.blind-start { display: grid; grid-template-columns: repeat(auto-fit, minmax(min(20rem, 100%), 1fr)); gap: 1.5rem }

.blind-start .empty { border-radius: var(--radius); background: var(--muted) }

.my-number, .office-numbers { display: grid; gap: 0.6rem; align-content: start }
:is(.my-number, .office-numbers) h2 { font: 500 0.85rem var(--font-sans); color: var(--muted-foreground) }
:is(.my-number, .office-numbers) dl { display: grid; grid-template-columns: minmax(0, 1fr); gap: 0.3rem; font-size: 0.85rem }
:is(.my-number, .office-numbers) dl > div { display: flex; align-items: baseline; justify-content: space-between; gap: 0.75rem }
:is(.my-number, .office-numbers) dt { min-width: 0; color: var(--muted-foreground); overflow-wrap: anywhere }
:is(.my-number, .office-numbers) dd { margin: 0; white-space: nowrap; font-variant-numeric: tabular-nums }
.big-number { font: 700 2.5rem/1 var(--font-heading) }
.my-number dd { text-align: end }
.my-number .big-number { color: var(--primary-text) }

.percent-field { display: grid; grid-template-columns: 6.5rem minmax(0, 1fr); align-items: center; gap: 0.5rem 1rem }
.percent-field .input input { min-width: 0; font-size: 1.35rem; font-weight: 650; text-align: end }
.percent-field .field-error { grid-column: 1 / -1 }
.revising { width: 34rem }
.revising select { width: 100%; min-width: 0 }
.revising blockquote { max-height: 10rem; margin: 0; padding-left: 0.8rem; border-left: 3px solid var(--border); overflow-y: auto }
.revising form:has(blockquote ~ blockquote) blockquote { max-height: 6rem }
.revising [role=status] { margin: 0; font-weight: 550 }

/* The thread */
.post { display: grid; grid-template-columns: minmax(0, 1fr); gap: 0.6rem; padding: 1rem 1.1rem 0.75rem; border: 1px solid var(--border); border-radius: var(--radius); background: var(--card) }
.post:target { border-color: var(--ring); box-shadow: 0 0 0 3px var(--selected) }
.post > header, .post > footer { display: flex; flex-wrap: wrap; align-items: center; gap: 0.5rem }
.post > footer { justify-content: end }
.post > header a { color: inherit }
.post > .prose { font-size: 1rem; line-height: 1.55 }
.quote { display: block; padding-left: 0.7rem; border-left: 3px solid var(--border); font-size: 0.85rem; color: var(--muted-foreground); text-decoration: none; overflow-wrap: anywhere }
.replying { display: flex; align-items: center; justify-content: space-between; gap: 0.5rem }
.thread form { max-width: none; gap: 0.75rem }
.thread form > footer { align-items: center; justify-content: space-between; margin: 0; padding: 0; border: 0 }
.credit { background: var(--selected); color: var(--primary-text); font-weight: 600 }
.thread form > footer > button { flex: none }
.thread textarea { min-height: 5rem }
.moves { display: flex; flex-wrap: wrap; gap: 0.35rem; margin: 0; padding: 0; list-style: none }
.moves li { display: flex; align-items: center; gap: 0.35rem; padding: 0.1rem 0.6rem; border-radius: 1rem; background: var(--secondary); font-size: 0.82rem }
.ledger .moves { padding-block: 0.2rem }
.ledger .in-pane th button { height: auto; text-align: inherit }
.ledger .in-pane th button, .ledger .in-pane th button * { white-space: normal }
.moves a { color: inherit; text-decoration: none }

/* What came once the answer was known */
.hindsight-mark { font-size: 0.75rem; font-style: italic; font-weight: 400; color: var(--muted-foreground) }
.moves .hindsight, .badge.hindsight { outline: 1px dashed var(--input); outline-offset: -1px; background: none; color: var(--muted-foreground) }
:is(.ledger td > span, .my-number dd) > .hindsight-mark { display: block }

/* Points and percentages */
.points { font-weight: 650; font-variant-numeric: tabular-nums }
.points.toward { color: var(--success) }
.points.away { color: var(--warning) }
.pull { display: grid; grid-template-columns: 1fr 1fr; height: 1.4rem; align-items: stretch }
.pull > div { display: flex; align-items: center }
.pull > div:first-child { justify-content: end; border-right: 1px solid var(--input) }
.pull span { height: 0.7rem }
.pull .away { border-radius: 3px 0 0 3px; background: var(--warning-mark) }
.pull .toward { border-radius: 0 3px 3px 0; background: var(--success-mark) }
div.spread { position: relative; height: 0.4rem; margin: 0.5rem 0.35rem; border-radius: 1rem; background: var(--accent) }
.spread > * { position: absolute; top: 50%; translate: -50% -50% }
.spread span { width: 0.7rem; height: 0.7rem; border-radius: 50%; background: var(--chart-1); opacity: 0.6 }
.spread b { width: 2px; height: 1.2rem; background: var(--foreground) }

.ranking { display: grid; margin: 0; padding: 0; list-style: none }
.ranking li { display: grid; grid-template-columns: 1.9rem minmax(0, 1fr) 10rem 3.2rem; align-items: center; gap: 0.3rem 0.9rem; padding: 0.7rem 0.8rem; border-top: 1px solid var(--border) }
.ranking .winner { border-color: transparent; border-radius: var(--radius); background: var(--success-soft) }
.ranking .winner + li { border-color: transparent }
.ranking a { display: grid; gap: 0.1rem; color: inherit; text-decoration: none; overflow-wrap: anywhere }
.ranking a:hover > span { text-decoration: underline }
.ranking small { color: var(--muted-foreground) }
.ranking .place { font: 700 1.3rem var(--font-heading); text-align: center; color: var(--muted-foreground) }
.ranking .winner .place { color: var(--success) }
.ranking .points { font-size: 1.15rem; text-align: end }
.show-all { justify-self: start }

/* The standings */
.person { display: inline-flex; align-items: center; gap: 0.6rem; min-width: 0 }
.person .place { min-width: 1.3rem; color: var(--muted-foreground); text-align: center }
.standings .pull { width: 10rem }
.influences > li { display: grid; grid-template-columns: minmax(0, 1fr) minmax(5rem, 30%) 3rem; gap: 0.75rem; align-items: center }
.influences .points { text-align: end }

@media (width < 60rem) {
  .room { grid-template-columns: minmax(0, 1fr); gap: 1.75rem }
  .room > aside { order: 0; position: static; max-height: none; grid-template-columns: repeat(auto-fit, minmax(10rem, 1fr)); gap: 0.75rem }
  .room > aside > form { grid-column: 1 / -1 }
}

@media (width < 40rem) {
  .settled > li { grid-template-columns: minmax(0, 1fr) }
  .ranking li { grid-template-columns: 1.4rem minmax(0, 1fr) 3rem; padding-inline: 0.5rem }
  .ranking .pull { grid-area: 2 / 2 }
}
