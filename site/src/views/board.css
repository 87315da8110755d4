.board { padding-inline: 8px; }
header { display: grid; grid-template-columns: 1fr auto 134px; padding-inline: 8px; text-align: end; }
header h2 { text-align: start; }
header span { color: var(--muted-foreground); font-size: 12px; }
header b { margin-inline-end: 2px; color: var(--pink); }
[role="status"] { display: contents; }
.doomed { padding: 6px 8px; border-radius: 8px; background: #33164f; font-size: 12px; }

ul { position: relative; flex: 1; min-height: 444px; margin: 0; padding: 0; list-style: none; }
li { position: absolute; inset: 0 0 auto; height: calc(100% / 12); margin: 0; padding-block: 2px; transition: translate 0.6s ease-in-out; }

.entry {
  display: grid;
  grid-template-columns: 16px 30px 1fr 36px 34px 58px 68px;
  align-items: center;
  gap: 8px;
  width: 100%;
  height: 100%;
  padding: 0 8px;
  border-radius: 8px;
  background: var(--raised);
  line-height: 1.15;
  text-align: end;
}
.entry:hover { background: var(--border); }
.entry[aria-current="true"] { box-shadow: inset 0 0 0 1.5px var(--pink); }
.out > :not(:has(.televote)) { opacity: 0.55; }
.place { color: var(--muted-foreground); font-size: 12px; }
.quote { display: grid; }
.name { display: grid; grid-template-columns: auto 1fr; align-items: center; gap: 0 6px; min-width: 0; text-align: start; white-space: nowrap; }
.name b { grid-column: 1 / -1; }
.held { display: flex; align-items: center; gap: 3px; color: var(--pink); font-size: 11px; font-weight: 700; }
.stars { color: var(--gold); font-size: 10px; }
.points { font-size: 18px; font-weight: 800; }
.change { font-size: 11px; }

.award { display: block; padding-block: 3px; border-radius: 6px; background: #4a3d9e; font-size: 12px; font-weight: 700; text-align: center; animation: pop 0.4s; }
.televote { background: var(--pink); color: var(--ink); }
.douze { background: var(--gold); color: var(--ink); box-shadow: 0 0 14px #ffd15c88; }

.sparkline { display: block; fill: none; stroke: #a99bf5; stroke-width: 1.5; stroke-linecap: round; stroke-linejoin: round; }
.sparkline path { stroke: white; stroke-width: 4; }

@media (width < 460px) {
  header { grid-template-columns: 1fr auto 68px; }
  .entry { grid-template-columns: 16px 30px 1fr 36px 34px 68px; }
  .trend { display: none; }
}

@media (width < 380px) {
  .entry { --flag-width: 20px; grid-template-columns: 16px 20px 1fr 30px 34px 68px; gap: 4px; padding: 0 4px; }
}

/* The look leaves the picked row's colors alone, and the browser leaves a drawing's. */
@media (forced-colors: active) {
  .entry[aria-current="true"] { background: Highlight; color: HighlightText; box-shadow: none; }
  .entry[aria-current="true"] * { background: none; color: inherit; box-shadow: none; opacity: 1; }
  .sparkline, .sparkline path { stroke: currentColor; }
}
