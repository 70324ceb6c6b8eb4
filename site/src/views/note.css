.note-holder:not(:has(.note)) { position: absolute; }

.note {
  display: grid;
  grid-template-columns: 1fr auto;
  align-items: center;
  padding: 0.5rem 0.6rem 0.8rem 0.9rem;
  border-left: 4px solid var(--thread);
  border-radius: 3px;
  background: #fff3c9;
  box-shadow: 0 1px 2px rgb(64 49 42 / 0.25), 0 6px 16px rgb(64 49 42 / 0.12);
}

h3 { margin: 0; font-size: 1.15rem; }
p { grid-column: 1 / -1; margin: 0.2rem 0 0; line-height: 1.35; }

.traceable { display: block; width: 100%; }
.traceable:hover { background: #f8f1dd; }
.traceable[aria-pressed="true"] { background: #fff3c9; }

@media (width < 860px) {
  .note-holder { order: -1; }
}
