.guide { width: min(50rem, 100vw - 1.5rem); max-width: none; background: var(--paper); }
.pages { display: grid; grid-template-columns: 1fr 13rem; gap: 0 2rem; }
h2 { font-size: 1.5rem; }
h3 { margin: 0.8rem 0 0.2rem; color: var(--primary-text); font-size: 1.15rem; }

@media (max-width: 600px) {
  .pages { grid-template-columns: 1fr; }
}
