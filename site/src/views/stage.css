.stage { background: radial-gradient(90% 70% at 50% 55%, #27308a, transparent), var(--card); }
.roll { --flag-width: 20px; display: flex; justify-content: center; gap: min(6px, 0.9vw); margin: 0; padding: 0; }
.roll li { display: flex; margin: 0; border-radius: 3px; }
.roll .voted { opacity: 0.25; }
.roll [aria-current="true"] { outline: 2px solid white; }

.caption { text-align: center; }
.caption p { --flag-width: 21px; display: flex; align-items: center; justify-content: center; gap: 8px; color: var(--muted-foreground); font-size: 13px; }
.caption b { color: var(--foreground); }
.caption h2 { margin-top: 2px; color: var(--gold); font-size: 20px; letter-spacing: 0; text-transform: none; }

footer { display: grid; grid-template-columns: 1fr auto 1fr; align-items: center; gap: 8px; margin-top: auto; }
footer .ghost { justify-self: end; }
footer .primary { min-width: 190px; border-radius: 99px; font-weight: 700; }
.progress { color: var(--muted-foreground); font-size: 12px; }

/* On a phone, the next jury can be called from anywhere on the page. */
@media (width < 820px) {
  footer { position: fixed; inset: auto 0 0; z-index: 1; padding: 10px; border-top: 1px solid var(--border); background: var(--background); }
}
