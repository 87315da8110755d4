.top-bar { display: flex; flex-wrap: wrap; align-items: center; justify-content: space-between; gap: 8px 16px; }
h1 { display: grid; line-height: 1.1; }
h1 em { padding-right: 4px; background: linear-gradient(100deg, var(--gold), var(--pink)); background-clip: text; color: transparent; font-size: 28px; font-weight: 900; }
h1 small { color: var(--muted-foreground); font-size: 11px; letter-spacing: 0.2em; text-transform: uppercase; }
nav { display: flex; align-items: center; }
