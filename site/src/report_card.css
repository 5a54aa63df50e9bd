.tally { display: grid; grid-template-columns: repeat(3, 1fr); gap: 8px; margin: 0; }
.tally > div { display: flex; align-items: center; gap: 0 10px; padding: 6px 14px; border-radius: 12px; }
.tally dt { margin: 0; color: inherit; font-size: 1rem; }
.tally dd { order: -1; margin: 0; font-size: 1.7rem; font-weight: 700; }
.tally .right { background: var(--go-tint); color: var(--go); }
.tally .missed { background: var(--refuse-tint); color: var(--refuse); }
.tally .needless { background: #fdebbb; color: #573d00; }
.tally .zero { background: #f1ebdc; color: inherit; }

.calls { display: grid; grid-auto-columns: minmax(0, 120px); grid-auto-flow: column; }

.call {
  --thumbnail-width: 100%;
  display: grid;
  grid-template-columns: minmax(0, 1fr);
  align-content: start;
  gap: 3px;
  padding: 1px;
  border: 2px solid transparent;
  border-radius: 11px;
}

.call:hover { border-color: var(--rule); }
.call[aria-pressed="true"] { border-color: var(--ink); }

/* The wide spacing puts each of an outcome's two words on a line of its own. */
.call :global(.tag) {
  padding: 3px 0;
  border-radius: 7px;
  font-size: 0.75rem;
  line-height: 1.15;
  text-align: center;
  white-space: normal;
  word-spacing: 100vw;
}

@media (max-width: 1200px) {
  .calls { grid-template-columns: repeat(auto-fill, minmax(76px, 1fr)); grid-auto-flow: row; }
}

@media (max-width: 700px) {
  .tally > div { flex-direction: column; padding: 6px; text-align: center; }
  .tally dt { font-size: 0.85rem; }
}
