.top-bar { display: flex; flex-wrap: wrap; align-items: center; justify-content: space-between; gap: 8px 16px; }
h1 { display: grid; margin: 0; line-height: 1.1; }
h1 em { padding-right: 4px; background: linear-gradient(100deg, var(--gold), var(--pink)); background-clip: text; color: transparent; font-size: 28px; font-weight: 900; }
h1 small { color: var(--muted-foreground); font-size: 11px; letter-spacing: 0.2em; text-transform: uppercase; }
nav { display: flex; align-items: center; }

.purse { display: flex; gap: 8px; }
.purse div { flex: 1; min-width: 130px; padding: 4px 12px; border: 1px solid var(--border); border-radius: 10px; background: #0c092688; line-height: 1.25; text-align: center; }
.purse .sure { border-color: var(--gain); box-shadow: 0 0 18px #4fe3ac55; }
dt { color: var(--muted-foreground); font-size: 11px; }
dd { margin: 0; font-size: 18px; font-weight: 800; white-space: nowrap; }

@media (width < 900px) {
  /* The title scrolls away, and the purse stays in sight of the slip. */
  .top-bar { position: sticky; top: -48px; z-index: 1; margin: -8px; padding: 8px; background: #160d38; }
  h1 em { font-size: 22px; }
  .purse { order: 1; width: 100%; }
  .purse div { min-width: 0; padding-inline: 4px; }
  dd { font-size: 15px; }
}
