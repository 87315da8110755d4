.envelopes { display: grid; flex: 1; grid-template-columns: repeat(2, minmax(0, 220px)); justify-content: center; gap: 12px; }
.envelope { --flag-width: 42px; display: grid; place-content: center; justify-items: center; gap: 2px; padding: 8px; border: 1px solid var(--border); border-radius: 14px; background: #0c092688; }
.envelope strong { font-size: 44px; font-weight: 900; line-height: 1.1; }
.due { border-color: var(--gold); box-shadow: 0 0 24px #ffd15c55; }
.sealed { color: var(--muted-foreground); }
.due .sealed { color: var(--gold); animation: throb 0.6s ease-in-out infinite alternate; }
.opened { color: var(--pink); animation: pop 0.5s; }
small { color: var(--muted-foreground); font-size: 11px; }

.prospects { display: grid; gap: 2px; text-align: center; }
em { color: var(--gold); font-style: normal; font-weight: 700; }
ol { display: grid; grid-template-columns: repeat(12, minmax(0, 36px)); justify-content: center; gap: min(4px, 0.5vw); margin: 0; padding: 0; list-style: none; }
li { margin: 0; padding-block: 2px; border-radius: 6px; background: #4a3d9e; font-size: min(12px, 3vw); font-weight: 700; }
.enough { background: var(--gold); color: var(--ink); }
.gone { background: none; opacity: 0.4; text-decoration: line-through; }

@keyframes throb { to { scale: 1.2; } }
