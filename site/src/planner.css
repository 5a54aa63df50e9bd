.props { --gap: 6px; }

/* The partners' buttons are stacked if there's no room for them side by side. */
.segmented { flex-wrap: wrap; max-width: 100%; }
.segmented button { flex: auto; }

.stops {
  display: grid;
  grid-template-columns: repeat(auto-fill, minmax(88px, 1fr));
  gap: 6px;
  margin: 0;
  padding: 0;
}

.stops :global(li) { position: relative; display: block; padding: 0; border: 0; background: none; }

/* This is the handle that extra/sortable puts on each stop. */
.stops :global(li > button:first-child) {
  position: absolute;
  top: 3px;
  left: 1px;
  z-index: 1;
  color: var(--ink);
}

.stop {
  --thumbnail-width: 100%;
  display: grid;
  width: 100%;
  padding: 3px 3px 5px;
  border: 2px solid transparent;
  border-radius: 12px;
  font-size: 0.85rem;
  line-height: 1.3;
  text-align: center;
}

.stop strong { margin-top: 4px; }
.stop:hover { border-color: var(--rule); }
.stop[aria-pressed="true"] { border-color: var(--go); background: var(--go-tint); }

.no-stops { padding: 42px 16px; border: 2px dashed var(--rule); border-radius: 12px; text-align: center; }

@media (max-width: 700px) {
  .stops { grid-template-columns: repeat(4, minmax(0, 1fr)); gap: 0; }
  .stop, .stop small { font-size: 0.78rem; }
}

@media (max-width: 350px) {
  .segmented button { padding-inline: 5px; }
}
