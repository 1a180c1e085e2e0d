.top-bar {
  display: flex;
  flex-wrap: wrap;
  align-items: center;
  gap: 2px 22px;
  min-height: 52px;
  padding: 4px 20px;
  background: var(--well);
}

h1 { margin: 0; color: var(--cream); font: italic 700 20px var(--font-heading); }

.standing { display: flex; gap: 22px; margin: 0 0 0 auto; color: var(--soft); font-size: 14px; }
.standing b { color: var(--cream); font-size: 17px; font-variant-numeric: tabular-nums; }

@media (max-width: 860px) {
  .top-bar { gap: 0 6px; padding: 4px 8px; }
  .standing { flex-basis: 100%; justify-content: space-around; order: 1; }
  .standing b { font-size: 15px; }
}
