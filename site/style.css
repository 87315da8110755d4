@import "stet/look";

@palette { color: #d6247f }

/* The page is always dark, as the arena is. */
:root:has(.arena), .arena {
  --muted: #221b58;
  --secondary: #2a2266;
  --accent: #322a73;
  --background: #0c0926;
  --card: #171240;
  --popover: #1d174d;
  --raised: #221b58;
  --border: #322a73;
  --muted-foreground: #b3abdf;
  --ink: #1a1033;
  --gold: #ffd15c;
  --pink: #ff6fb8;
  --sky: #7ccbff;
  --gain: #4fe3ac;
  --loss: #ff8791;
  --font-size: 14px;
}

body {
  background:
    radial-gradient(60rem 24rem at 10% 0, #6a176b88, transparent) no-repeat,
    radial-gradient(60rem 24rem at 90% 0, #1f359c88, transparent) no-repeat,
    var(--background);
  font-variant-numeric: tabular-nums;
}

.arena { display: flex; flex-direction: column; gap: 12px; max-width: 1560px; min-height: min(100dvh, 1000px); margin-inline: auto; padding: 12px 16px 16px; background: none; }

.floor {
  display: grid;
  flex: 1;
  grid-template:
    "rumors rumors rumors" auto
    "board stage slip" 1fr
    "board payoffs payoffs" clamp(200px, 28dvh, 290px)
    / minmax(420px, 1fr) minmax(0, 1.25fr) 330px;
  gap: 12px;
}
.floor > .board { grid-area: board; }
.floor > .payoffs { grid-area: payoffs; }
.floor > .rumors { grid-area: rumors; }
.floor > .slip { grid-area: slip; }
.floor > .stage { grid-area: stage; }

.panel { display: flex; flex-direction: column; gap: 8px; min-width: 0; padding: 12px 14px; border: 1px solid var(--border); border-radius: 14px; background: var(--card); }
:where(.panel) :where(h2, p, dl), .purse, .rumor { margin: 0; }
:where(.panel) h2 { font-size: 12px; font-weight: 700; letter-spacing: 0.1em; text-transform: uppercase; }

.rumor { display: flex; align-items: center; justify-content: start; gap: 10px; padding: 8px 12px; border: 1px solid #67307c; border-radius: 14px 14px 14px 3px; background: #33164f; font-size: 13px; line-height: 1.25; text-align: start; white-space: normal; }

.ledger { --background: var(--card); }

.flag { flex: none; width: var(--flag-width, 30px); border-radius: 3px; }
.gain { color: var(--gain); }
.loss { color: var(--loss); }

@keyframes pop { from { opacity: 0; scale: 1.8; } }

@media (width < 1180px) {
  .floor { grid-template: "rumors rumors" "board stage" "board slip" "payoffs payoffs" 260px / 420px minmax(0, 1fr); }
}

@media (width < 820px) {
  /* The purse stays at the top of the screen, and the jury's button at the bottom. Each gets this much room. */
  :root { --bar-room: 72px; scroll-padding-block: var(--bar-room); }
  .arena { padding: 8px 8px var(--bar-room); }
  .floor { grid-template: "rumors" "stage" "board" "slip" "payoffs" / minmax(0, 1fr); }
}

@media (prefers-reduced-motion: reduce) {
  * { animation: none !important; transition: none !important; }
}
