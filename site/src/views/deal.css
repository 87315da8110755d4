.terms { min-height: 2lh; color: var(--muted-foreground); font-size: 13px; }
.terms :global(b) { color: var(--foreground); }

.deal { width: 100%; border: 0; background: var(--gold); color: var(--ink); font-weight: 700; }
.deal:disabled { background: var(--border); color: var(--foreground); }

/* Without its gold, the button needs an edge. */
@media (forced-colors: active) {
  .deal { border: 1px solid; }
}
