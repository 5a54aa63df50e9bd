ol { display: grid; gap: 8px; margin: 0; padding: 0; }

.reason { display: flex; align-items: center; gap: 10px; margin: 0; }
.outvoted :global(canvas) { opacity: 0.55; }

.lesson { display: grid; flex: 1; }
.lesson > * { line-height: 1.25; }
.lesson small { font-size: 0.8rem; }

.pull { display: flex; flex: none; flex-wrap: wrap; justify-content: space-between; gap: 5px; width: 92px; }
.pull b { font-size: 0.85rem; }
.bar { width: 100%; height: 6px; overflow: hidden; border-radius: 3px; background: var(--rule); }
.bar > div { height: 100%; }

/* Green, amber and red are for outcomes. What a lesson says is neither right nor wrong by itself. */
.says-go { background: #d3e8fa; color: #14508a; }
.says-refuse { background: #5e2a7e; color: #f8eeff; }
.toward-go { background: #4a9fe5; }
.toward-refuse { background: #5e2a7e; }
