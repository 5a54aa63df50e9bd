.panel.verdict { align-items: center; justify-content: center; padding: 28px; text-align: center; }
.verdict > small:first-child { font: italic 0.95rem var(--font-heading); }

.panel.diploma {
  border: 2px solid #c99a2e;
  background: #fff7dc;
  box-shadow: inset 0 0 0 7px #fff7dc, inset 0 0 0 8px #c99a2e;
}
