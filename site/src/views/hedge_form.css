.dial { display: flex; flex-wrap: wrap; align-items: baseline; justify-content: space-between; margin-top: 6px; }
.dial input { width: 100%; }
small, dt { color: var(--muted-foreground); font-size: 12px; }
b { font-size: 17px; }
dl { display: grid; grid-template-columns: auto 1fr; align-items: baseline; gap: 6px; }
dd { margin: 0; text-align: end; }
