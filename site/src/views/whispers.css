.rumors { display: grid; grid-auto-columns: 1fr; grid-auto-flow: column; gap: 12px; }
button.rumor:hover { border-color: var(--pink); }
.awaited { border-style: dashed; background: none; color: var(--muted-foreground); }
.whisper { display: grid; gap: 2px; }
small { color: #e3b4dd; font-size: 11px; }

@media (width < 1180px) {
  .rumors { grid-template-columns: 1fr 1fr; grid-auto-flow: row; gap: 6px 12px; }
  .rumor:nth-child(5) { grid-column: 1 / -1; }
}

@media (width < 560px) {
  .rumors { grid-template-columns: 1fr; }
}
