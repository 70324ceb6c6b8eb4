.index-card {
  display: flex;
  flex: 1;
  flex-direction: column;
  min-height: 7rem;
  border-radius: 3px;
  background: #fffdf6;
  box-shadow: 0 1px 2px rgb(64 49 42 / 0.25), 0 6px 16px rgb(64 49 42 / 0.12);
}

.index-card :global([role="tablist"]) { flex: none; margin: 0; padding: 0.2rem 0.8rem 0; border-bottom: 1px solid #e3a9a1; }

.lines { margin: 0; padding: 0 0.8rem 0.6rem; overflow-y: auto; scrollbar-width: thin; }

.custom { display: flex; align-items: center; width: 100%; min-height: 2.1rem; }

.in-use { color: var(--thread); }

.pairing { flex: 1; padding-left: 0.35rem; font-size: 0.95rem; line-height: 1.1; text-align: start; }

.tally { flex: none; width: 3.5rem; fill: none; stroke: var(--faded); stroke-width: 1.4; stroke-linecap: round; }

.times { min-width: 1.4rem; text-align: end; font-variant-numeric: tabular-nums; }
