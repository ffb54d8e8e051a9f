@import "stet/look";
@palette { color: #e0a94e; gray: warm }

:root { --font-heading: "Iowan Old Style", "Palatino Linotype", Georgia, serif; --cream: #fbeed5; --glass: #170f16e0; }
html, body { height: 100%; overflow: hidden; background: #170f16; }
main { position: fixed; inset: 0; overflow: clip; color: var(--cream); }
canvas { position: absolute; inset: 0; width: 100%; height: 100%; touch-action: none; cursor: pointer; }
.no-gpu { position: absolute; top: 45%; left: 50%; translate: -50%; }

/* Only the controls take the pointer, so the market can be touched between them. */
main > header, main > footer, .zoom { position: absolute; pointer-events: none; }
main button { pointer-events: auto; }

main > header { inset: 0 0 auto; display: grid; grid-template-columns: 1fr auto 1fr; align-items: start; gap: 0.5rem 1rem; padding: 0.6rem 1.1rem; }
main > header > hgroup { text-shadow: 0 1px 3px #000, 0 0 12px #000; white-space: nowrap; }
main > header > hgroup p { color: inherit; font-size: 0.85rem; }
h1 { font: italic 500 1.7rem/1.2 var(--font-heading); }
.tools { grid-area: 1 / 3; display: grid; justify-items: end; gap: 0.35rem; }
.zoom { inset: auto 0 0 auto; }
