.song { --flag-width: 48px; display: grid; grid-template-columns: auto 1fr; align-items: center; gap: 2px 10px; }
.song select { width: 100%; font-size: 16px; font-weight: 700; }
.song p { grid-column: 1 / -1; color: var(--muted-foreground); font-size: 12px; }
.song .friends { color: var(--pink); }

.amount { display: grid; grid-template-columns: 84px 1fr; align-items: center; gap: 12px; }
.amount input { width: 100%; min-width: 0; }

.presets { display: flex; gap: 6px; }
.presets button { flex: 1; }

.usual { color: inherit; font-size: 12px; font-weight: 400; }
