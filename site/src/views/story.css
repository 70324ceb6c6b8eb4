.story { display: grid; gap: 0.6rem; }

h2 { font-size: 1.45rem; }

.sketches { display: flex; flex-wrap: wrap; gap: 0.25rem; }
.sketches span { width: 100%; color: var(--faded); font-size: 0.9rem; font-style: italic; }
.sketches button { flex: auto; padding-inline: 0.4rem; }

h2, p { margin: 0; }

/* The text keeps its height as it changes, so that the buttons stay under the pointer. */
p { min-height: 4lh; line-height: 1.4; }

.onward { display: flex; flex-wrap: wrap; gap: 0.4rem; }
.onward button { min-height: 2.6rem; }
.onward .primary { flex: 1; font-size: 1.1rem; }
.onward .try-again { flex-basis: 100%; }

/* The generations are beads on a thread. */
.generations {
  display: flex;
  justify-content: space-between;
  margin: 0 0 0.2rem;
  padding: 0;
  background: repeating-linear-gradient(90deg, var(--thread) 0 5px, transparent 5px 9px) center / 100% 1.5px no-repeat;
  list-style: none;
}

.generations li {
  display: grid;
  place-items: center;
  width: 1.7rem;
  height: 1.7rem;
  margin: 0;
  border: 1px solid var(--rule);
  border-radius: 50%;
  background: var(--paper);
  color: var(--faded);
  font-size: 0.9rem;
}

.generations .past { border-color: #7d9a50; background: #c5d897; color: var(--ink); }
.generations [aria-current="step"] { border-color: var(--thread); background: var(--thread); color: white; }
