.maps { width: min(32rem, 100vw - 1.5rem); max-width: none; background: var(--paper); }
h2 { font-size: 1.5rem; }
li { flex-wrap: wrap; }
.name { flex: 1 1 9rem; min-width: 0; overflow-wrap: anywhere; }
.name small { display: block; }
li > .row { flex: none; flex-wrap: nowrap; }
