header { display: flex; flex-wrap: wrap; align-items: baseline; justify-content: space-between; gap: 0 16px; }
header p { color: var(--muted-foreground); font-size: 12px; }
.preview header p { color: var(--gold); font-weight: 700; }

ul { display: grid; flex: 1; grid-template-columns: repeat(12, minmax(0, 1fr)); margin: 0; padding: 0; list-style: none; }
li { display: flex; flex-direction: column-reverse; margin: 0; }
.winner { --flag-width: 24px; display: grid; justify-items: center; gap: 2px; font-size: 11px; }
.out .winner, .out .result { opacity: 0.5; }

/* The margins leave room for the labels of the longest bars. */
.track { position: relative; flex: 1; min-height: 60px; margin-block: 18px 22px; }
.track::before { content: ""; position: absolute; inset: auto 0 var(--zero); border-top: 1px solid #8479cc; }
.bar, .outline, .reach { position: absolute; inset: auto 18% var(--start); height: var(--length); border-radius: 3px; }
.track::before, .bar, .outline, .reach { transition: inset 0.25s, height 0.25s, width 0.25s; }
.bar { background: currentColor; }
.preview .bar { background: repeating-linear-gradient(135deg, currentColor 0 4px, transparent 4px 7px); }
.outline { border: 1px dashed #fff9; }

.result { position: absolute; bottom: 100%; left: 50%; translate: -50%; font-size: 12px; font-weight: 700; }
.loss .result { top: 100%; bottom: auto; }
.out .result { bottom: var(--zero); font-weight: 400; }

@media (width < 820px) {
  .track { min-height: 120px; }
}

/* Twelve columns don't fit a phone, so there the bars lie on their sides. */
@media (width < 700px) {
  header { display: grid; }
  ul { grid-template-columns: 1fr; }
  li { flex-direction: row; }
  .winner { display: flex; align-items: center; gap: 6px; width: 80px; }
  .track { min-height: 22px; margin: 0 52px 0 44px; }
  .track::before { inset: 0 auto 0 var(--zero); border-left: 1px solid #8479cc; }
  .bar, .outline, .reach { inset: 18% auto 18% var(--start); width: var(--length); height: auto; }
  .result { inset: 50% auto auto 100%; padding-inline: 4px; translate: 0 -50%; }
  .loss .result { inset: 50% 100% auto auto; }
  .out .result { inset: 50% auto auto var(--zero); }
}

/* Forced colors would otherwise replace a bar's background, and drop a preview's stripes. */
@media (forced-colors: active) {
  .track .bar { forced-color-adjust: none; color: CanvasText; }
}
