.notebook { --background: var(--paper); }
.scene { --thumbnail-width: 48px; display: flex; align-items: center; gap: 10px; }

/* The offer stays in view, whichever part of the notebook the page is scrolled to. */
.offer { position: sticky; bottom: 8px; z-index: 1; display: flex; align-items: center; gap: 10px; outline: none; }
.offer:has(button) { padding: 6px 6px 6px 12px; border-radius: 12px; background: var(--ink); color: var(--paper); }
.offer button { flex: none; margin-left: auto; background: var(--paper); color: var(--ink); }

/* A Forget button that gets the focus is scrolled clear of the offer. */
:global(html):has(.offer button) { scroll-padding-bottom: 100px; }
