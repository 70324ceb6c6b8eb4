.handwriting { display: flex; flex-wrap: wrap; gap: 0.1em 0.36em; color: var(--blue-ink); font-size: 1.1rem; }

svg {
  height: calc(20em / 15);
  overflow: visible;
  fill: none;
  stroke: currentColor;
  stroke-width: 1.1;
  stroke-linecap: round;
  stroke-linejoin: round;
}

@media (prefers-reduced-motion: no-preference) {
  .wet path { animation: write 70ms linear backwards; }
}

@keyframes write {
  from { stroke-dasharray: 0 1; opacity: 0; }
  to { stroke-dasharray: 1 1; }
}
