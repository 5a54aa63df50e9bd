.record { --background: var(--paper); }

/* Her totals go on growing, and a phone has to have room for six digits of each. */
@media (max-width: 700px) {
  .record :global(.tally > div > dd) { font-size: 1.2rem; }
}
