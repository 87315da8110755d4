.slip :global([role="tab"]) { flex: 1; justify-content: center; }
.slip :global([role="tabpanel"]) { display: grid; flex: 1; margin: 0; padding: 4px 0 0; }
.slip :global(form) { display: flex; flex-direction: column; align-items: stretch; justify-content: space-between; gap: 8px; max-width: none; }

.offer { padding: 2px 8px; border-radius: 6px; background: var(--raised); font-size: 12px; text-align: center; }
.offer b { color: var(--gold); }

.payout { --flag-width: 120px; display: grid; justify-items: center; gap: 10px; margin: auto; text-align: center; animation: pop 0.5s; }
.payout h3 { color: var(--gold); font-size: 26px; }

/* On a phone, scrolling to the slip brings as much of the chart below it as the screen has room for. */
@media (width < 820px) {
  .slip {
    --gap-above: 8px;
    --usual-height: 338px;
    --spare-room: calc(100dvh - 2 * var(--bar-room) - var(--gap-above) - var(--usual-height));
    --top-of-chart: 100px;  /* This much shows its heading and its first bar. */
    scroll-margin-block: var(--gap-above) max(var(--top-of-chart), var(--spare-room));
  }
}

/* On a phone held sideways the slip is wide and low, so that it fits between the purse and the jury's button.
   568px is the narrowest such phone. From 900px the purse scrolls away, so a lower window has room for the usual slip. */
@media (568px <= width < 900px) and (height < 560px), (width >= 900px) and (height < 440px) {
  /* Every pixel counts here, so each bar gets just the room that it takes on a touch screen. */
  :global(:root) { --purse-room: 56px; --button-room: 66px; scroll-padding-block: var(--purse-room) var(--button-room); }

  .slip:has(:global(form)) { flex-flow: row wrap; align-items: center; gap: 0 12px; padding-block: 0 4px; scroll-margin-block: 0; }
  .slip :global([role="tablist"]) { flex: 1; }
  .slip :global([role="tabpanel"]) { flex-basis: 100%; }

  /* A hedge's form has two columns. */
  .slip :global(form:has(.dial)) { display: grid; grid-template-columns: 1fr 1fr; align-items: start; gap: 4px 12px; }

  /* In an order's form, the lines that can wrap come last, where they can't push the button out of sight. */
  .slip :global(form:has(.song)) { display: grid; grid-template-columns: auto minmax(0, 1fr) 60%; align-items: center; gap: 4px 8px; }
  .slip :global(.song) { display: contents; }
  .slip :global(.presets) { grid-area: 2 / 1 / auto / 3; gap: 4px; }
  .slip :global(.presets button) { flex: auto; padding-inline: 0; }
  .slip :global(.song ~ .deal) { grid-area: 2 / 3; }
  .slip :global(.song ~ .terms) { grid-area: 3 / 1 / auto / -1; min-height: 0; }
  .slip :global(.song p) { grid-area: 4 / 1 / auto / 3; }
  .slip :global(.song .friends) { grid-area: 4 / 3; }

  /* The slip needs the whole width, even where the scoreboard and the stage are side by side. */
  @media (width >= 820px) {
    :global(.floor) { grid-template: "rumors rumors" "board stage" "slip slip" "payoffs payoffs" 260px / 420px minmax(0, 1fr); }
  }
}
