header { display: flex; flex-wrap: wrap; align-items: baseline; justify-content: space-between; gap: 0 16px; }
header p { display: flex; gap: 16px; font-size: 12px; }
svg { width: 100%; margin-block: auto; overflow: visible; }
line { stroke: var(--border); }
line.zero { stroke: #8479cc; }
text { fill: var(--muted-foreground); font-size: 12px; text-anchor: end; }
.call rect { fill: var(--pink); }
.call text { fill: var(--ink); font-weight: 700; text-anchor: middle; dominant-baseline: central; }
polyline { fill: none; stroke: currentColor; stroke-linecap: round; stroke-linejoin: round; }
.trading { color: var(--gold); stroke-width: 4; }
.holding { color: var(--sky); stroke-width: 2.5; stroke-dasharray: 4 7; }

@media (width < 560px) {
  text { font-size: 20px; }
}

/* The browser leaves a drawing's colors alone. The dashes have an edge, for where they lie on the other line. */
@media (forced-colors: active) {
  line, line.zero { stroke: CanvasText; }
  line, polyline { vector-effect: non-scaling-stroke; }
  text { fill: CanvasText; }
  .trading { color: CanvasText; }
  .holding { color: LinkText; }
  polyline.holding { filter: drop-shadow(0 0 1px Canvas) drop-shadow(0 0 1px Canvas) drop-shadow(0 0 1px Canvas); }
}
