.notebook { --background: var(--paper); }
.scene { --thumbnail-width: 48px; display: flex; align-items: center; gap: 10px; }

/* The heading leaves room for the offer beside it, so that the rows stay where they are. */
.notebook > header { min-height: 36px; }
.offer { display: flex; align-items: center; gap: 10px; outline: none; }
.offer:has(button) { padding: 4px 4px 4px 12px; border-radius: 12px; background: var(--ink); color: var(--paper); }
.offer button { flex: none; background: var(--paper); color: var(--ink); }
