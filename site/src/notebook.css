.notebook { --background: var(--paper); }
.scene { --thumbnail-width: 48px; display: flex; align-items: center; gap: 10px; }
