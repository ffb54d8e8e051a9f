@import "stet/look";
@palette { color: #e0a94e; gray: warm }

:root { --font-heading: "Iowan Old Style", "Palatino Linotype", Georgia, serif; --cream: #fbeed5; --glass: #170f16e0; }
html, body { height: 100%; overflow: hidden; background: #170f16; }
/* The header and the footer's parts share one column, so that none can lie over another. If it's too short, the headline gives way first, and then the card scrolls. */
main { position: fixed; inset: 0; display: flex; flex-direction: column; overflow: clip; color: var(--cream); }
canvas { position: absolute; inset: 0; width: 100%; height: 100%; touch-action: none; cursor: pointer; }
.no-gpu { position: absolute; top: 45%; left: 50%; translate: -50%; }

/* Only the controls take the pointer, so the market can be touched between them. */
main > header, main > footer > :not(dialog) { position: relative; }
main > header, main > footer { pointer-events: none; }
main button { pointer-events: auto; }

main > header { flex: auto; display: grid; grid-template-columns: 1fr auto 1fr; align-items: start; gap: 0.5rem 1rem; padding: 0.6rem 1.1rem 0.3rem; min-height: 6rem; background: linear-gradient(#170f16cc, #170f1688 55%, transparent) top / 100% 6rem no-repeat; }
main > header > hgroup { justify-self: start; text-shadow: 0 1px 3px #000, 0 0 12px #000; white-space: nowrap; }
main > header > hgroup p { color: inherit; font-size: 0.85rem; }
h1 { font: italic 500 1.7rem/1.2 var(--font-heading); }
.tools { grid-area: 1 / 3; justify-self: end; display: grid; justify-items: end; gap: 0.35rem; }
.tools .row { --gap: 0.3rem; flex-wrap: nowrap; }
.about { pointer-events: auto; }
.about h2 { outline: none; }
.about p { margin-block: 0.8rem; }

.hint { margin: 0.3rem 0 0; padding: 0.3rem 0.9rem; border-radius: 1rem; background: var(--glass); font-size: 0.85rem; text-align: center; }
.focus { position: relative; display: grid; grid-template: minmax(0, 1fr) / 0.4rem 1fr auto; column-gap: 0.7rem; width: min(44rem, 100vw - 2.2rem); border-radius: 0.5rem; overflow: hidden; background: var(--glass); box-shadow: 0 0 0 1px #fbeed522; font-size: 0.8rem; line-height: 1.35; pointer-events: auto; }
.focus .words { display: grid; grid-template-columns: 1fr auto; column-gap: 0.5rem; padding: 0.35rem 0 0.45rem; }
.focus .words > * { grid-column: 1; }
.focus h2 { margin: 0; font: 600 1.15rem/1.25 var(--font-heading); }
.focus h2 small { font: 0.8rem var(--font-sans); }
.focus p { margin: 0; }
.focus .lead { font: italic 1rem/1.3 var(--font-heading); }
.focus .actions { grid-area: 1 / 2 / 6; display: grid; align-content: center; gap: 0.3rem; }
.more-above, .more-below { position: absolute; grid-area: 1 / 3 / 2 / 4; inset: 0.25rem 0 auto; display: grid; justify-content: center; color: #e0a94e; font-size: 1.2rem; pointer-events: none; }
.more-below { inset: auto 0 0.25rem; }

.pots, .turns { display: flex; margin: 0; padding: 0; list-style: none; pointer-events: auto; }
.pots { gap: 2px; }
.pots li { width: 1rem; height: 2.2rem; margin: 0; }
.pots button { display: flex; flex-direction: column-reverse; align-items: stretch; gap: 0; width: 100%; height: 100%; padding: 0; border-radius: 2px; overflow: hidden; box-shadow: 0 0 0 1px #000a; }
.pots button[aria-pressed=true] { box-shadow: 0 0 0 2px var(--cream); }

main > footer { display: contents; }
.zoom { align-self: end; width: 10rem; }
/* A headline that doesn't fit whole wraps into a second column, which is out of sight. A screen reader still hears it. */
/* Flex items shrink in proportion to these factors, and the header's is 1. With a million, the headline gives up all of its height before the card loses a pixel. */
.news { flex: 0 1000000 auto; display: flex; flex-flow: column wrap; align-items: center; column-gap: 100vw; min-height: 0; margin-inline: 0.6rem; overflow: clip; }
.news::before { content: ""; width: 100%; }
.headline { max-width: 100%; margin: 0 0 0.4rem; padding: 0.05rem 0.8rem; border-radius: 0.8rem; background: var(--glass); font: italic 1.15rem/1.3 var(--font-heading); text-align: center; }
.headline:empty { background: none; }
/* The row scrolls by whole pixels, so without padding it would shave the edge off a name. */
.turns { flex: none; align-self: center; gap: 0.2rem; max-width: calc(100% - 1.2rem); margin-bottom: 0.5rem; padding-inline: 1px; scroll-padding-inline: 1px; overflow-x: auto; scrollbar-width: none; }
.turns li { margin: 0; }
.turns button { display: grid; grid-template-columns: 100%; gap: 0; width: 5.7rem; padding: 0 0 0.25rem; border-radius: 0.4rem; overflow: hidden; background: var(--glass); color: inherit; font-size: 0.8rem; line-height: 1.3; text-align: center; }
.turns .swatch { height: 0.3rem; margin-bottom: 0.25rem; }
.turns b { font-weight: 600; }
.turns small { font-size: 0.66rem; color: inherit; opacity: 0.7; }
.turns button:hover { background: #43303a; }
.turns button[aria-pressed=true] { outline: 2px solid #e0a94e; outline-offset: -2px; }
.turns button.turn-next { background: var(--cream); color: #24161a; }

.signs { position: absolute; inset: 0; pointer-events: none; }
.signs span { position: absolute; transform: translate(-50%, -50%); padding: 0 0.35em; border-radius: 0.3em; background: var(--glass); font: 0.75rem/1.3 var(--font-heading); white-space: nowrap; }
/* From far off, a seller's sign hangs lower, so that it doesn't run into a woman's. */
.signs .low { margin-top: 1rem; }

.book-button { flex: none; align-self: start; margin: 0 0 0.5rem 0.75rem; background: var(--glass); box-shadow: 0 0 0 1px #e0a94e99; color: inherit; font: italic 1rem var(--font-heading); }
.book-button:hover { background: #43303a; }

/* A notebook with a mud cloth spine. Its size is fixed, so that nothing shifts as it fills. */
.book {
  --ink: #232a52; --red-ink: #9c2b23; --pencil: #6b5d4d; --paper: #f8efd9; --rule: 1.75rem; --margin: 5.6rem; --spine: 1.5rem;
  display: grid; grid-template: auto minmax(0, 1fr) auto / minmax(0, 1fr); gap: 0;
  width: min(52rem, 100vw - 0.75rem); height: min(52rem, 100dvh - 1.5rem); max-width: none; max-height: none;
  margin: auto; padding: 0 0 0 var(--spine); border: 0; border-radius: 0.2rem 0.8rem 0.8rem 0.2rem; overflow: hidden;
  background:
    conic-gradient(from 135deg at 50% 35%, #c9954a 90deg, #2b1a14 0) 0 0 / var(--spine) calc(var(--spine) * 0.75) repeat-y,
    linear-gradient(90deg, #5a3a1c55 var(--spine), transparent calc(var(--spine) * 1.8)),
    var(--paper);
  box-shadow: 2px 2px #d9cba8, 4px 4px #b8a67e, 0 1rem 3rem #000;
  color: var(--ink); font: 1rem/var(--rule) var(--font-heading); pointer-events: auto;
}
.book::backdrop { background: #170f1655; backdrop-filter: none; }
.book :is(h2, h3, p, ol, li) { margin: 0; padding: 0; list-style: none; line-height: inherit; }
.book > header { display: flex; flex-wrap: nowrap; gap: 0.3rem; align-items: center; justify-content: space-between; margin: 0; padding: 0.4rem 0.5rem 0.4rem 0.8rem; border-bottom: 3px double var(--red-ink); }
.book > footer { display: flex; flex-wrap: wrap; justify-content: space-between; gap: 0 1.5rem; margin: 0; padding: 0.5rem 1rem; border-top: 3px double var(--red-ink); line-height: 1.35; }
/* The rounds' numbers close up, since a second row of them would push the page down. */
.book nav { flex: 1; flex-wrap: nowrap; justify-content: start; gap: 0; min-width: 0; }
.book nav > * { flex: 0 1 2.3rem; min-width: 0; padding-inline: 0; font-size: 0.9rem; text-align: center; }
.book > header [aria-current] { background: var(--ink); color: var(--paper); }
.book .foot { font-style: italic; }
.book .brass { color: #7a5510; }
.book .leaf { margin: 0; overflow-y: auto; overscroll-behavior: contain; outline-offset: -2px; scrollbar-color: #b8a67e transparent; }
.ruled { min-height: 100%; padding: 0 1rem var(--rule) calc(var(--margin) + 0.7rem); background: linear-gradient(#c8574d99 0 0) var(--margin) 0 / 1px 100% no-repeat, linear-gradient(transparent calc(100% - 1px), #6f93b555 0) 0 -0.15rem / 100% var(--rule); }
.book .ruled h2 { padding-top: calc(var(--rule) * 0.4); font: italic 500 1.9rem/calc(var(--rule) * 1.6) var(--font-heading); }
.book .ruled h3 { margin-top: var(--rule); font: 600 0.8rem/var(--rule) var(--font-heading); letter-spacing: 0.1em; text-transform: uppercase; }
.book .ambition { font-size: 1.1rem; font-style: italic; }
.book .arrival { font-weight: 600; }
.entry { position: relative; }
.entry .week { position: absolute; right: calc(100% + 0.7rem); width: var(--margin); padding-right: 0.5rem; color: var(--red-ink); font-size: 0.85rem; text-align: right; }
.entry .head { display: flex; gap: 0.5rem; height: var(--rule); }
.entry .who { display: flex; flex: 0 0 7rem; align-items: center; gap: 0.4rem; font-weight: 600; }
.entry .who .swatch { flex: 0 0 0.7rem; height: 0.7rem; border-radius: 50%; box-shadow: 0 0 0 1px #232a5288; }
.entry .taken { position: relative; display: flex; flex: 1; align-items: center; gap: 0.5rem; }
.entry .strip { display: flex; flex: 1; height: 0.7rem; border-radius: 2px; overflow: hidden; box-shadow: 0 0 0 1px #232a5288; }
.entry .coins { flex: 0 0 7.5em; font-size: 0.9rem; font-variant-numeric: tabular-nums; text-align: right; white-space: nowrap; }
.entry .taken button { display: flex; flex: none; align-items: center; gap: 0.25rem; height: 1.5rem; padding: 0 0.5rem; border-radius: 0.75rem; background: var(--ink); color: var(--paper); font: italic 0.85rem var(--font-heading); }
.entry .taken svg { width: 0.9rem; height: 0.9rem; }
.entry .taken button:hover { background: var(--red-ink); }
/* The strip and the count can be pressed too. */
.entry .taken button::after { content: ""; position: absolute; inset: 0; }
.entry .who button { height: var(--rule); font: inherit; text-decoration: underline #232a5266; text-underline-offset: 0.2em; }
.entry .who button:hover { color: var(--red-ink); }
.book .due { color: var(--pencil); font-style: italic; }
.entry p { font-size: 0.92rem; }
.book .swap { color: var(--red-ink); font-style: italic; }

/* Beside the title, a card has to fit five lines and four buttons above the top row of signs, and wrap none. */
@media (width >= 78rem) {
  .focus { width: min(47rem, 100vw - 33rem); margin-top: -0.4rem; font-size: 0.75rem; line-height: 1.17; }
  .focus .words { padding: 0.15rem 0 0.25rem; }
  .focus .actions { gap: 0.15rem; }
  .focus .actions button { height: 1.5rem; min-height: 0; padding-block: 0; font-size: inherit; }
  .focus .actions:has(> :nth-child(4)) button { height: 1.15rem; }
  .focus h2 { font-size: 1.1rem; line-height: 1.1; }
  .focus .lead { font-size: 0.95rem; line-height: 1.15; }
}

@media (width < 78rem) {
  main > header { grid-template: auto minmax(0, 1fr) / 1fr 0 auto; column-gap: 0; }
  .focus, .hint { grid-area: 2 / 1 / 3 / 4; justify-self: start; }
  .focus { max-width: 27rem; max-height: 100%; }
  /* The padding leaves room for a button's focus ring. */
  .focus .words { grid-template-columns: minmax(0, 1fr); margin-left: -0.25rem; padding-inline: 0.25rem 0.5rem; overflow-y: auto; overscroll-behavior: contain; scroll-padding-block: 0.45rem; scrollbar-width: thin; outline-offset: -2px; }
  .focus .actions { grid-area: auto / 1; display: flex; flex-wrap: wrap; margin-top: 0.3rem; }
}

/* The pots' strips usually hang under the buttons. Where the card is below the title, they go beside them to save it height, if the row has the width or the window is very short. */
@media (46rem <= width < 78rem), (40rem <= width < 46rem) and (height < 28rem) {
  .tools { grid-auto-flow: column; }
  .pots { order: -1; }
}

@media (width >= 88rem) {
  main > footer > .zoom { position: absolute; inset: auto 0 0 auto; }
}

@media (width < 46rem) {
  h1 { font-size: 1.15rem; }
  main > header > hgroup p { font-size: 0.68rem; }
  .tools .row button { padding-inline: 0.35rem; }
  .pots li { width: 0.65rem; height: 1.4rem; }
  .headline { font-size: 1rem; }
  .book { --margin: 3.7rem; --spine: 0.7rem; font-size: 0.95rem; }
  .ruled { padding-right: 0.5rem; }
  .entry .week { padding-right: 0.25rem; font-size: 0.75rem; }
  .entry .who { flex-basis: 5.8rem; }
  .entry .coins { font-size: 0.8rem; }
}

/* A phone on its side has no room for a tall card above the book's button, so that card is wider. A card is tall if it has the line on how far her color has reached, or at least three buttons. */
@media (40rem <= width < 78rem) and (height < 28rem) {
  .focus:has(.reach, .actions > :nth-child(3)) { max-width: 33.5rem; }
}

/* A line has no room for its strip, which runs along under the count. */
@media (width < 24rem) {
  .entry .head, .entry .taken { gap: 0.2rem; }
  .entry .strip { position: absolute; inset: auto 2.1rem 0 0; height: 0.25rem; }
  .entry .coins { flex: 1; }
}

/* The longest label would push a card's close button off its edge. */
@media (width < 22rem) {
  .focus .actions button { max-width: 100%; height: auto; padding-inline: 0.25rem; white-space: normal; }
}
