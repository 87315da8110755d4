.sea { position: relative; flex: 1; min-height: min(200px, 52vw); }
svg { position: absolute; width: 100%; height: 100%; overflow: visible; }
small { position: absolute; bottom: -4px; color: var(--muted-foreground); font-size: 11px; }
small span { color: var(--pink); }

polygon { fill: color-mix(in oklab, currentColor 44%, #1b1650); stroke: #0f0b30; stroke-width: 2; stroke-linejoin: round; transition: fill 0.3s; }
polygon:hover { fill: color-mix(in oklab, currentColor 65%, #1b1650); cursor: pointer; }
polygon.voting { fill: color-mix(in oklab, currentColor 90%, #1b1650); }
.heart { fill: var(--pink); stroke: var(--ink); }
.heart, .flight, .marker { pointer-events: none; }

.flight { fill: none; stroke: #fffa; stroke-width: 2; stroke-dasharray: 1; animation: fly 0.4s ease-out; }
.flight.minor { opacity: 0; animation: fly 0.4s ease-out, fade 1.4s; }
.flight.douze { stroke: var(--gold); stroke-width: 4; filter: drop-shadow(0 0 6px var(--gold)); }

text { fill: white; font-size: 14px; font-weight: 700; text-anchor: middle; }
.label { paint-order: stroke; stroke: #0f0b30aa; stroke-width: 3; stroke-linejoin: round; }
.marker rect { fill: var(--ink); }
.given { fill: white; animation: pop 0.4s; }
.given text { fill: var(--ink); }
.given.douze { fill: var(--gold); filter: drop-shadow(0 0 8px var(--gold)); }

@keyframes fly { from { stroke-dashoffset: 1; } }
@keyframes fade { from { opacity: 1; } }

@media (width < 460px) {
  text { font-size: 18px; }
}
