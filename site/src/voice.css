.caption.voice { background: #1d2f2b; color: #f1fbe9; }
.voice header { display: flex; align-items: center; gap: 6px; color: #a7e06b; font-size: 0.85rem; }
.voice button { margin: -6px -6px -6px auto; padding: 8px; background: none; color: inherit; }
.voice p { font-size: 1.15rem; line-height: 1.3; }

@media (max-width: 960px) {
  .voice p { min-height: 2.6em; font-size: 1rem; }
}
