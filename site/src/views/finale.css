.finale { display: grid; grid-template-columns: minmax(0, 2fr) minmax(0, 3fr); gap: 12px; }

.champion {
  --flag-width: 96px;
  position: relative;
  isolation: isolate;
  grid-column: 1 / -1;
  flex-flow: row wrap;
  align-items: center;
  gap: 16px 20px;
  overflow: hidden;
  padding: 28px;
  background: linear-gradient(100deg, #611a6e, #222b8c);
}
.champion h2 { outline: 0; color: var(--gold); font-size: 30px; letter-spacing: 0; text-transform: none; }
.sources { margin-top: 4px; }
.sources b { color: var(--gold); }
.champion footer { display: flex; flex-wrap: wrap; gap: 8px; margin-left: auto; }
.confetti { position: absolute; z-index: -1; width: 5px; height: 9px; opacity: 0.45; animation: fall 2.5s ease-out backwards; }
@keyframes fall { from { top: -16px; opacity: 1; transform: rotate3d(1, 1, 1, 720deg); } }

.verdict { font-size: 22px; font-weight: 700; line-height: 1.25; }
dl { display: grid; flex: 1; gap: 8px; }
dl div { display: grid; align-content: center; padding: 10px 14px; border-radius: 10px; background: var(--raised); }
dt { font-weight: 700; }
.trading dt { color: var(--gold); }
.holding dt { color: var(--sky); }
dd { margin: 0; }
.figure { font-size: 30px; font-weight: 800; line-height: 1.2; }
.figure ~ dd { color: var(--muted-foreground); }

@media (width < 820px) {
  .finale { grid-template-columns: minmax(0, 1fr); }
  .champion { padding: 18px; }
  .champion footer { margin-left: 0; }
}
