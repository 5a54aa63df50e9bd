.stage {
  position: relative;
  overflow: hidden;
  border-radius: 18px;
  box-shadow: 0 2px 0 #33291f22;
}

canvas {
  display: block;
  width: 100%;
  height: clamp(300px, 51vh, 500px);
}

@media (max-width: 700px) {
  canvas { height: 240px; }
}

/* On a phone the controls run far down the page, so the picture stays in view above them. */
@media (max-width: 700px) and (min-height: 640px) {
  .stage:not(:has(> :nth-child(2))) { position: sticky; top: 4px; z-index: 2; }
}
