li { position: relative; padding: 0.4rem 0 0.5rem; }

small { display: block; margin-bottom: 0.15rem; color: var(--faded); font-style: italic; }

.district { display: grid; grid-template-columns: 6rem 1fr; align-items: center; font-size: 0.9rem; }

.bar { display: flex; gap: 1px; height: 0.85rem; border-radius: 3px; overflow: hidden; }

.legend { display: flex; flex-wrap: wrap; gap: 0.4rem 0.8rem; margin: 0.6rem 0 0.2rem; font-size: 0.85rem; }
.legend span { padding-left: 0.3rem; border-left: 0.85rem solid; line-height: 1; }

s { text-decoration: line-through 1.5px var(--blue-ink); }
