.replies { display: grid; grid-template-columns: repeat(3, 1fr); gap: 10px; }

.reply {
  display: grid;
  grid-template-columns: minmax(0, 1fr);
  align-content: start;
  gap: 2px;
  min-height: 82px;
  padding: 13px 16px;
  border: 2px solid transparent;
  border-radius: 14px;
  background: #f1ebdc;
  text-align: start;
  transition: opacity 0.2s;
}

.reply strong { display: flex; align-items: center; gap: 8px; font-size: 1.1rem; }
.reply :global(.shortcut) { margin-left: auto; }
.reply-praise { background: #fde3a7; }
.reply-correct { background: #d9e8f4; }
.reply[aria-disabled="false"]:hover { border-color: var(--ink); }
.reply[aria-disabled="true"] { opacity: 0.45; }
.reply.given { border-color: var(--ink); opacity: 1; }

@media (max-width: 700px) {
  .replies { gap: 6px; }
  .reply { min-height: 112px; padding: 8px; }
  .reply strong { flex-direction: column; align-items: start; gap: 2px; font-size: 0.9rem; }
  .reply :global(.shortcut) { display: none; }
}
