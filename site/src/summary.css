.summary { display: grid; gap: 14px; }
.summary > * { min-width: 0; }

header:focus { outline: none; }
header { display: flex; flex-wrap: wrap; align-items: center; justify-content: space-between; gap: 12px; }
h2 { margin: 0; color: var(--cream); font: italic 700 32px/1.15 var(--font-heading); }
header p { margin: 2px 0 0; color: var(--soft); }

dl { display: flex; gap: 8px; margin: 0; }
dl div { padding: 8px 18px; border-radius: 12px; background: var(--panel); text-align: center; }
dt { color: var(--soft); font-size: 13px; white-space: nowrap; }
dd { margin: 0; font-size: 24px; font-weight: 800; line-height: 1.2; }

.uncounted { margin: 0; color: var(--alarm); }

.choices { display: flex; flex-wrap: wrap; align-items: center; gap: 10px; }
.choices button:not(.primary) { padding: 10px 20px; border-radius: 50px; }

.ledger { --row-background: var(--asphalt); font-size: 14px; }
.coached { padding: 0 8px; border-radius: 50px; background: var(--cream); color: var(--ink); font-size: 12px; }

/* Any phone. */
@media (max-width: 680px) {
  .summary { padding: 8px; }
  header, .uncounted, .choices { justify-content: center; text-align: center; }
  dl { width: 100%; }
  dl div { flex: 1; padding-inline: 4px; }
  dd { font-size: 20px; }
}
