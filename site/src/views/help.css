.help { background: var(--paper); color: var(--ink); }

h2 { outline: none; }
li { margin-block: 0.4rem; }
details { margin-block: 0.75rem; }
