.chart { display: flex; flex-wrap: wrap; gap: 12px 14px; }
.chart h3 { margin-bottom: 4px; font-size: 0.85rem; }
.sizes { display: flex; flex-wrap: wrap; gap: 2px; }

.forecast { display: grid; gap: 0; width: 36px; padding: 7px 0; border-radius: 8px; text-align: center; }
.forecast span { font-size: 0.75rem; }
.forecast:hover { filter: brightness(0.93); }
.forecast[aria-pressed="true"] { z-index: 1; box-shadow: 0 0 0 2px var(--paper), 0 0 0 4px var(--ink); }

.legend { display: flex; flex-wrap: wrap; align-items: center; gap: 4px; margin-top: auto; }
.legend small { margin-right: auto; }
