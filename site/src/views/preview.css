.preview {
  position: absolute;
  inset: 0.5rem 0.5rem auto auto;
  padding: 0.35rem 0.7rem 0.45rem;
  border-radius: 3px;
  background: #fffdf6;
  box-shadow: 0 1px 2px rgb(64 49 42 / 0.25), 0 6px 16px rgb(64 49 42 / 0.12);
  line-height: 1.3;
  pointer-events: none;
}

.moved { inset: auto auto 0.5rem 0.5rem; }

small { color: var(--faded); font-style: italic; }

ul { margin: 0; padding: 0; list-style: none; }
li { display: flex; justify-content: space-between; gap: 0.6rem; margin: 0; }

strong { color: var(--thread); font-style: italic; }

.struck span { color: var(--faded); text-decoration: line-through 1.5px var(--blue-ink); }
.struck strong { color: var(--blue-ink); }

@media (width < 860px) {
  .preview { font-size: 0.8rem; line-height: 1.15; }
}
