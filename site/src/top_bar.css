/* If this gets taller or shorter, change --top-bar-height in layout.css. */
.top-bar {
  display: flex;
  flex-wrap: wrap;
  align-items: center;
  gap: 2px 22px;
  min-height: 52px;
  padding: 4px 20px;
  background: var(--well);
}

h1 { margin: 0; color: var(--cream); font: italic 700 20px var(--font-heading); }

.modes { gap: 2px; padding: 3px; border: 0; border-radius: 50px; background: var(--panel); box-shadow: none; }

.modes :global([role="tab"]) {
  min-height: 30px;
  margin: 0;
  padding: 0 14px;
  border: 0;
  border-radius: 50px;
  box-shadow: none;
  font-size: 14px;
}

.modes :global([aria-selected="true"]) { background: var(--cream); color: var(--ink); }

.standing { display: flex; gap: 22px; margin: 0 0 0 auto; color: var(--soft); font-size: 14px; }
.standing b { color: var(--cream); font-size: 17px; font-variant-numeric: tabular-nums; }

/* This stands in for the picture's sign, where that has gone or is too small to read. */
.line-count { display: none; margin: 0; padding: 1px 10px; border-radius: 8px; background: var(--panel); font-size: 14px; }
.line-count.full { background: var(--red); color: white; }

/* Short laptop. */
@media (max-height: 599px) {
  .line-count { display: block; }
}

.tools { display: flex; }
.tools button { color: var(--cream); font-size: 14px; }
.tools button:not(:hover) { background: none; }

/* The figures go on a second row. */
@media (max-width: 1040px) {
  .tools { margin-left: auto; }
  .top-bar { gap: 0 6px; padding: 4px 8px; }
  .standing { flex-basis: 100%; justify-content: space-around; order: 1; }
  .standing b { font-size: 15px; }
}

/* On a phone, the sign over the pumps has to do for a title. */
@media (max-width: 560px) {
  h1 { position: absolute; clip-path: inset(50%); }
  .standing { gap: 8px; }
}

/* Small phone, short phone and sideways. Each figure goes under its label. */
@media (max-width: 680px) and (max-height: 662px), (max-width: 359px), (max-height: 500px) and (orientation: landscape) {
  .modes :global([role="tab"]), .tools button { padding: 0 8px; font-size: 13px; }
  .standing { flex: 1 1 70%; justify-content: space-evenly; gap: 8px; }
  .standing, .line-count { margin: 0; font-size: 11px; line-height: 14px; text-align: center; }
  .standing b, .line-count b { display: block; font-size: 14px; line-height: 18px; }
  .line-count { display: block; order: 1; }
}

/* Small phone and short phone. */
@media (max-width: 680px) and (501px <= height <= 662px), (max-width: 359px) {
  .top-bar { padding-block: 2px 1px; }
  .tools button { height: 36px; min-height: 0; }
}

/* Sideways. */
@media (max-height: 500px) and (orientation: landscape) {
  h1 { position: absolute; clip-path: inset(50%); }
  .top-bar { flex-wrap: nowrap; gap: 8px; min-height: 40px; padding: 0 6px; white-space: nowrap; }
  .modes { flex: none; }
  .standing { flex-basis: 0; }
  .standing, .line-count { order: 0; }
}

@media (forced-colors: active) {
  .modes :global([aria-selected="true"]), .line-count.full { forced-color-adjust: none; background: CanvasText; color: Canvas; }
}
