section :global([role="tablist"]) { gap: 0; }
section :global([role="tab"]) { flex: 1; justify-content: center; min-width: 0; padding-inline: 0; }

.stop { display: grid; place-items: center; width: 23px; height: 23px; border-radius: 50%; }
.done { color: white; background: #4a7a2c; }

/* A high-contrast theme takes that background away. */
@media (forced-colors: active) {
  .done { outline: 2px solid; outline-offset: -2px; }
}

.brief { display: grid; gap: 8px; padding-top: 10px; }
.brief > * { margin: 0; }
h2 { font-size: 1.3rem; overflow-wrap: anywhere; }
.hint { padding-inline-start: 10px; border-inline-start: 3px solid #e8961e; font-style: italic; }

.goals { display: grid; gap: 6px; margin: 0; padding: 0; list-style: none; }
.goals li { display: flex; align-items: center; gap: 8px; margin: 0; }
.goals small { display: block; }
.met { color: #2c5318; }

.standing { padding: 8px 12px; border-radius: 10px; background: #f4ead0; }
.won { background: #dcecc0; color: #2c5318; font-size: 1.1rem; text-align: center; }

.dawns { display: flex; align-items: center; gap: 4px; color: #bfae84; }
.dawns small { color: var(--muted-foreground); margin-inline-start: 4px; }
.lit { color: #d2690a; }

.keeping { display: grid; gap: 8px; }
.rule { display: none; margin: 0; }

/* Here the goals stand above the map, so they take as little of its room as they can. */
@media (max-width: 860px), (max-height: 500px) {
  .sheet:has(.with-goals) { padding-block: 0 6px; }
  .with-goals { gap: 4px; padding-top: 6px; line-height: 1.15; }
  .with-goals h2 { font-size: 1.1rem; }
  .with-goals > p { display: none; }
  .rule { display: block; }
  .goals { gap: 5px 16px; }
  .goals small { line-height: inherit; }

  .with-goals .standing {
    display: flex;
    flex-wrap: wrap;
    align-items: center;
    justify-content: space-between;
    gap: 0 8px;
    padding: 4px 8px;
    font-size: 0.8rem;
  }
}

@media (max-width: 380px) {
  .with-goals .dawns span { display: none; }
}

@media (max-height: 500px) and (orientation: landscape) {
  .with-goals { grid-template-columns: minmax(0, 1fr) auto; align-items: center; }
  .with-goals .standing { grid-area: 1 / 2; }
  .goals { display: flex; flex-wrap: wrap; grid-column: 1 / -1; }
}
