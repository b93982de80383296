section :global([role="tablist"]) { gap: 0; }
section :global([role="tab"]) { flex: 1; justify-content: center; min-width: 0; padding-inline: 0; }

.stop { display: grid; place-items: center; width: 23px; height: 23px; border-radius: 50%; }
.done { color: white; background: #4a7a2c; }

.brief { display: grid; gap: 8px; padding-top: 10px; }
.brief > * { margin: 0; }
h2 { font-size: 1.3rem; overflow-wrap: anywhere; }
.hint { padding-inline-start: 10px; border-inline-start: 3px solid #e8961e; font-style: italic; }

.goals { display: grid; gap: 6px; margin: 0; padding: 0; list-style: none; }
.goals li { display: flex; align-items: center; gap: 8px; margin: 0; }
.goals small { display: block; }
.met { color: #2c5318; }

.standing { padding: 8px 12px; border-radius: 10px; background: #f4ead0; }
.won { background: #dcecc0; color: #2c5318; font-size: 1.1rem; text-align: center; }

.dawns { display: flex; align-items: center; gap: 4px; color: #bfae84; }
.dawns small { color: var(--muted-foreground); margin-inline-start: 4px; }
.lit { color: #d2690a; }
