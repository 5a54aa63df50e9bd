canvas {
  display: block;
  flex: none;
  width: var(--thumbnail-width, 72px);
  aspect-ratio: 4 / 3;
  border-radius: 8px;
}
