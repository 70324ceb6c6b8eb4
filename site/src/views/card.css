.index-card {
  display: flex;
  flex: 1;
  flex-direction: column;
  min-height: 7rem;
  border-radius: 3px;
  background: #fffdf6;
  box-shadow: 0 1px 2px rgb(64 49 42 / 0.25), 0 6px 16px rgb(64 49 42 / 0.12);
}

.index-card :global([role="tablist"]) { flex: none; margin: 0; padding: 0.2rem 0.8rem 0; border-bottom: 1px solid #e3a9a1; }

.lines { margin: 0; padding: 0 0.8rem 0.6rem; overflow-y: auto; scrollbar-width: thin; }

.line { display: grid; grid-template-columns: minmax(0, 1fr); grid-auto-flow: column; align-items: center; gap: 0.4rem; }

.strike { width: 3.7rem; padding-inline: 0; background: none; box-shadow: inset 0 0 0 1px #b4c3e3; color: var(--blue-ink); }
.strike:enabled:hover { background: #e6ecf8; }

.custom { position: relative; display: flex; align-items: center; width: 100%; min-height: 2.1rem; }

.struck { color: var(--faded); }
.struck .pairing { text-decoration: line-through 1.5px var(--blue-ink); }

.in-use { color: var(--thread); }

.pairing { flex: 1; padding: 0.15rem 0.25rem 0.15rem 0.35rem; font-size: 0.95rem; line-height: 1.1; text-align: start; }

.tally { flex: none; width: 3.5rem; fill: none; stroke: var(--faded); stroke-width: 1.4; stroke-linecap: round; }

.times { min-width: 1.4rem; text-align: end; font-variant-numeric: tabular-nums; }

@media (width < 860px), (pointer: coarse) {
  .strike { min-height: 2.4rem; margin-block: 0.15rem; }
}
