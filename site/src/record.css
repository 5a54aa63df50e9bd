.record { --background: var(--paper); }
