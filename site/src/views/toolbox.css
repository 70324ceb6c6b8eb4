.toolbox {
  display: grid;
  grid-template-columns: repeat(10, minmax(0, 5.4rem));
  justify-content: center;
  gap: 2px;
  padding: 0.4rem;
  border-top: 1px solid var(--rule);
  background: var(--paper);
}

.tool {
  display: grid;
  justify-items: center;
  padding: 0.15rem 0 0.25rem;
  border-radius: 0.6rem;
  font-size: 0.85rem;
  --tile-width: 3.5rem;
}

.tool:hover { background: var(--linen); }

.tool[aria-pressed="true"] {
  background: #fbe9bd;
  box-shadow: inset 0 0 0 2px var(--thread);
}

.picture {
  display: grid;
  place-items: center;
  height: calc(var(--tile-width) * 7 / 6);
  font-size: 1.6rem;
}

@container (width < 720px) {
  .toolbox { grid-template-columns: repeat(5, minmax(0, 1fr)); }
  .tool { font-size: 0.8rem; --tile-width: 2rem; }
}
