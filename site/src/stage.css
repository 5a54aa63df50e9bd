.stage {
  position: relative;
  overflow: hidden;
  border-radius: 18px;
  box-shadow: 0 2px 0 #33291f22;
}

canvas {
  display: block;
  width: 100%;
  height: clamp(300px, 48vh, 500px);
}

@media (max-width: 700px) {
  canvas { height: 280px; }
}
