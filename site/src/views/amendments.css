.amendment {
  position: relative;
  display: flex;
  align-items: start;
  justify-content: start;
  gap: 0.6rem;
  width: 100%;
  padding: 0.4rem 0 0.5rem;
  text-align: start;
  --tile-width: 2.2rem;
}

small { display: block; margin-bottom: 0.15rem; color: var(--faded); font-style: italic; }

.mark { flex: none; width: var(--tile-width); padding-top: 0.6rem; color: var(--blue-ink); font-size: 1.3rem; text-align: center; }
