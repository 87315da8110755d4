.how { width: 520px; }
.bunting { --flag-width: 100%; display: grid; grid-template-columns: repeat(12, 1fr); gap: 4px; }
h2 { color: var(--gold); font-size: 28px; font-style: italic; }
ol { display: grid; gap: 8px; margin: 0; }
li b, li::marker { color: var(--pink); font-weight: 700; }
details p { margin-top: 8px; color: var(--muted-foreground); font-size: 13px; }

@media (width < 460px) {
  h2 { font-size: 20px; }
  p, li { font-size: 13px; line-height: 1.35; }
}
