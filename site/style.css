@import "stet/look";

@palette { color: #d6247f }

/* The page is always dark, as the arena is. */
:root:has(.arena), .arena {
  --muted: #221b58;
  --secondary: #2a2266;
  --accent: #322a73;
  --background: #0c0926;
  --card: #171240;
  --popover: #1d174d;
  --raised: #221b58;
  --border: #322a73;
  --muted-foreground: #b3abdf;
  --ink: #1a1033;
  --gold: #ffd15c;
  --pink: #ff6fb8;
  --sky: #7ccbff;
  --gain: #4fe3ac;
  --loss: #ff8791;
  --font-size: 14px;
}

body {
  background:
    radial-gradient(60rem 24rem at 10% 0, #6a176b88, transparent) no-repeat,
    radial-gradient(60rem 24rem at 90% 0, #1f359c88, transparent) no-repeat,
    var(--background);
  font-variant-numeric: tabular-nums;
}

.arena { display: flex; flex-direction: column; gap: 12px; max-width: 1560px; min-height: min(100dvh, 1000px); margin-inline: auto; padding: 12px 16px 16px; background: none; }

.floor {
  display: grid;
  flex: 1;
  grid-template:
    "rumors rumors rumors" auto
    "board stage slip" 1fr
    "board payoffs payoffs" clamp(200px, 28dvh, 290px)
    / minmax(420px, 1fr) minmax(0, 1.25fr) 330px;
  gap: 12px;
}
.floor > .board { grid-area: board; }
.floor > .payoffs { grid-area: payoffs; }
.floor > .rumors { grid-area: rumors; }
.floor > .slip { grid-area: slip; }
.floor > .stage { grid-area: stage; }

.panel { display: flex; flex-direction: column; gap: 8px; min-width: 0; padding: 12px 14px; border: 1px solid var(--border); border-radius: 14px; background: var(--card); }
:where(.panel) :where(h2, p, dl), .purse, .rumor { margin: 0; }
:where(.panel) h2 { font-size: 12px; font-weight: 700; letter-spacing: 0.1em; text-transform: uppercase; }

.slip [role="tab"] { flex: 1; justify-content: center; }
.slip [role="tabpanel"] { display: grid; flex: 1; margin: 0; padding: 4px 0 0; }
.slip form { display: flex; flex-direction: column; align-items: stretch; justify-content: space-between; gap: 8px; max-width: none; }
.payout { --flag-width: 120px; display: grid; justify-items: center; gap: 10px; margin: auto; text-align: center; animation: pop 0.5s; }
.payout h3 { color: var(--gold); font-size: 26px; }
.offer { padding: 2px 8px; border-radius: 6px; background: var(--raised); font-size: 12px; text-align: center; }
.offer b { color: var(--gold); }
.presets { display: flex; gap: 6px; }
.presets button { flex: 1; }
.terms { min-height: 2lh; color: var(--muted-foreground); font-size: 13px; }
.terms b { color: var(--foreground); }
.deal { width: 100%; border: 0; background: var(--gold); color: var(--ink); font-weight: 700; }
.deal .usual { color: inherit; font-size: 12px; font-weight: 400; }
.deal:disabled { background: var(--border); color: var(--foreground); }

.rumor { display: flex; align-items: center; justify-content: start; gap: 10px; padding: 8px 12px; border: 1px solid #67307c; border-radius: 14px 14px 14px 3px; background: #33164f; font-size: 13px; line-height: 1.25; text-align: start; white-space: normal; }

.ledger { --background: var(--card); }

.flag { flex: none; width: var(--flag-width, 30px); border-radius: 3px; }
.gain { color: var(--gain); }
.loss { color: var(--loss); }

@keyframes pop { from { opacity: 0; scale: 1.8; } }

@media (width < 1180px) {
  .floor { grid-template: "rumors rumors" "board stage" "board slip" "payoffs payoffs" 260px / 420px minmax(0, 1fr); }
}

@media (width < 820px) {
  :root { scroll-padding-block: 72px; }
  .arena { padding: 8px 8px 72px; }
  .floor { grid-template: "rumors" "stage" "board" "slip" "payoffs" / minmax(0, 1fr); }

  /* Scrolling to the slip brings as much of the chart below it as the screen has room for. */
  .slip { scroll-margin-block: 8px max(100px, 100dvh - 490px); }
}

/* On a phone held sideways the slip is wide and low, so that it fits between the purse and the jury's button. */
@media (568px <= width < 900px) and (height < 560px), (width >= 900px) and (height < 440px) {
  :root { scroll-padding-block: 56px 66px; }
  .slip:has(form) { flex-flow: row wrap; align-items: center; gap: 0 12px; padding-block: 0 4px; scroll-margin-block: 0; }
  .slip [role="tablist"] { flex: 1; }
  .slip [role="tabpanel"] { flex-basis: 100%; }
  .slip form:has(.dial) { display: grid; grid-template-columns: 1fr 1fr; align-items: start; gap: 4px 12px; }

  /* The lines that can wrap come last, where they can't push the button out of sight. */
  .slip form:has(.song) { display: grid; grid-template-columns: auto minmax(0, 1fr) 60%; align-items: center; gap: 4px 8px; }
  .slip .song { display: contents; }
  .slip .presets { grid-area: 2 / 1 / auto / 3; gap: 4px; }
  .slip .presets button { flex: auto; padding-inline: 0; }
  .slip .song ~ .deal { grid-area: 2 / 3; }
  .slip .song ~ .terms { grid-area: 3 / 1 / auto / -1; min-height: 0; }
  .slip .song p { grid-area: 4 / 1 / auto / 3; }
  .slip .song .friends { grid-area: 4 / 3; }
}

/* There it needs the whole width, even where the scoreboard and the stage are side by side. */
@media (820px <= width < 900px) and (height < 560px), (width >= 900px) and (height < 440px) {
  .floor { grid-template: "rumors rumors" "board stage" "slip slip" "payoffs payoffs" 260px / 420px minmax(0, 1fr); }
}

/* Without its gold, the button needs an edge. */
@media (forced-colors: active) {
  .deal { border: 1px solid; }
}

@media (prefers-reduced-motion: reduce) {
  * { animation: none !important; transition: none !important; }
}
