@import "stet/look";

@palette { color: #b23a2e; gray: warm }

:root {
  --font-sans: "Iowan Old Style", "Palatino Linotype", Palatino, Georgia, "Liberation Serif", serif;
  --font-heading: var(--font-sans);
  --font-size: 1rem;
  --ink: #40312a;
  --faded: #6f5f50;
  --paper: #fffaec;
  --linen: #f2e7cf;
  --rule: #d9c9a5;
  --thread: #b23a2e;
  --blue-ink: #27479a;
}

.page {
  display: grid;
  grid-template: "masthead desk" auto "board desk" minmax(0, 1fr) / minmax(0, 1fr) 25rem;
  height: 100dvh;
  min-height: 30rem;
  background: var(--linen);
  color: var(--ink);
}

.masthead {
  grid-area: masthead;
  display: flex;
  align-items: center;
  min-height: 3.25rem;
  margin: 0;
  padding: 0 0.6rem 0 1.2rem;
  border-bottom: 1px solid var(--rule);
  background: var(--paper);
}

.masthead h1 { flex: 1; margin: 0; font-size: 1.5rem; font-style: italic; font-weight: 500; }

.board {
  grid-area: board;
  display: grid;
  grid-template-rows: minmax(0, 1fr) auto;
  container-type: inline-size;
}

.land {
  position: relative;
  background: radial-gradient(ellipse at center, #e7e8c3 45%, #d3dcae);
}

.land.evening { background: linear-gradient(125deg, #fdeeb4, #f6e0ae 50%, #eec7a6); }

.desk {
  grid-area: desk;
  display: flex;
  flex-direction: column;
  gap: 1rem;
  padding: 1rem 1.25rem 1.25rem;
  border-left: 1px solid var(--rule);
  overflow-y: auto;
}

.story button:not(.primary), .land button { background: var(--paper); box-shadow: inset 0 0 0 1px var(--rule); }
.story button:not(.primary, :disabled, [aria-disabled="true"]):hover, .land button:enabled:hover { background: #fbe9bd; }

.toasts { --toasts-inset: 4rem auto auto 1rem; }

.ruled { margin: 0; padding: 0; list-style: none; }
.ruled li { margin: 0; border-bottom: 1px solid #cddcec; }

.aside { margin: 0.6rem 0; color: var(--faded); font-style: italic; }

.tile-icon { flex: none; width: var(--tile-width, 1.6rem); aspect-ratio: 6 / 7; }

@media (width < 860px) {
  .page { grid-template: "masthead" "board" "desk" 1fr / minmax(0, 1fr); height: auto; min-height: 100dvh; }
  .masthead { padding: 0 0.2rem 0 0.75rem; }
  .masthead h1 { font-size: 1.05rem; }
  .land { height: min(95vw, 52dvh); min-height: 16rem; }
  .desk { padding-inline: 1rem; border-top: 1px solid var(--rule); border-left: 0; }
}
