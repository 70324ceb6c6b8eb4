.story { display: grid; gap: 0.6rem; }

h2 { font-size: 1.45rem; }

.sketches { display: flex; flex-wrap: wrap; gap: 0.25rem; }
.sketches span { width: 100%; color: var(--faded); font-size: 0.9rem; font-style: italic; }
.sketches button { flex: auto; padding-inline: 0.4rem; }
