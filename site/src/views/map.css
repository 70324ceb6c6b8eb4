.map, canvas {
  position: absolute;
  inset: 0;
  width: 100%;
  height: 100%;
}

.map {
  cursor: pointer;
  touch-action: none;
  user-select: none;
  outline-offset: -3px;
}
