/* If this gets taller or shorter, change --counter-height in layout.css. */
.counter { display: grid; gap: 12px; }

.jobs {
  display: grid;
  grid-template-columns: repeat(3, minmax(0, 1fr));
  gap: 12px;
  margin: 0;
  padding: 0;
  list-style: none;
}

.job {
  position: relative;
  margin: 0;
  padding: 20px 10px 12px;
  border: 2px solid color-mix(in srgb, var(--crew) 45%, var(--panel));
  border-radius: 14px;
  background: var(--panel);
}

.job.finished {
  border-color: var(--crew);
  box-shadow: 0 0 22px -6px var(--crew);
}

.patch {
  position: absolute;
  top: -13px;
  left: 50%;
  translate: -50%;
  padding: 0 14px;
  border-radius: 50px;
  background: var(--crew);
  color: var(--ink);
  font: italic 700 15px/24px var(--font-heading);
}

.tiles { display: flex; justify-content: center; gap: 4px; }

.tile {
  flex: 0 1 38px;
  min-width: 0;
  border-radius: 7px;
  background: var(--well);
  font: 800 25px/44px var(--font-sans);
  text-align: center;
}

.tile.next { color: var(--crew); box-shadow: inset 0 0 0 2px var(--crew); }
.tile.done { background: var(--crew); color: var(--ink); animation: pop 0.22s ease-out; }

.tray {
  position: relative;
  display: flex;
  align-items: center;
  gap: 12px;
  padding: 10px 14px;
  border-radius: 14px;
  background: var(--cream);
  color: var(--ink);
}

.tally { flex: 0 0 62px; margin: 0; font-size: 13px; text-align: center; }
.tally b { display: block; font: 800 26px/1.1 var(--font-sans); }

.slots { display: flex; flex: 1; justify-content: center; min-width: 0; container-type: inline-size; }

.slot {
  position: relative;
  flex: 0 1 44px;
  min-width: 0;
  height: 58px;
  margin: 0 2px;
  border-radius: 8px;
  background: rgb(29 43 58 / 0.11);
  line-height: 44px;
  text-align: center;
  container-type: inline-size;
}

/* A long phrase squeezes its slots, and the letters shrink with them. */
.glyph { font-size: min(28px, 88cqw); font-weight: 800; }

.slot.spare { background: none; box-shadow: inset 0 0 0 2px rgb(29 43 58 / 0.11); }
.slot.typed { background: var(--ink); color: var(--cream); animation: pop 0.18s ease-out; }
.slot.typed.spare { background: #6b5a3c; }
.slot.typed.costly { background: #96261f; }

/* A letter that's off track is capped with hazard stripes, so that it doesn't take color to see it. */
.slot.typed.astray {
  background-image: repeating-linear-gradient(-45deg, var(--amber) 0 3px, var(--ink) 3px 6px);
  background-size: 100% 16%;
  background-repeat: no-repeat;
  color: var(--amber);
}

.slot.starts-word:not(:first-child), .caret.apart { margin-left: min(20px, 2.6cqw); }

.pips { position: absolute; inset: auto 2px 7px; display: flex; justify-content: center; gap: 2px; }
.pips i { flex: 0 1 8px; height: 8px; border-radius: 4px; background: var(--crew); }

.caret { flex: none; width: 3px; margin: 6px 0; background: var(--red); animation: blink 1.1s steps(1) infinite; }

.hint { position: absolute; bottom: -16px; left: 50%; margin: 0; translate: -50%; }

.hint span {
  display: block;
  padding: 0 14px;
  border: 2px solid var(--ink);
  border-radius: 50px;
  background: var(--green);
  font: 700 15px/20px var(--font-receipt);
  letter-spacing: 4px;
  white-space: pre;
}

.advice { min-height: 24px; margin: 5px 0 0; color: var(--soft); text-align: center; }
.advice.ready { color: var(--green); font-weight: 600; }
.advice.complaint, .advice.warning { color: var(--alarm); font-weight: 600; }

/* The text gets what its margin and borders leave of the coach's row. */
.coach {
  display: flex;
  justify-content: center;
  gap: 6px;
  margin: 4px 0 0;
  font: 700 15px/calc(var(--coach-row) - 4px - 2 * 2px) var(--font-sans);
}

.coach span { padding: 0 12px; border: 2px solid var(--cream); border-radius: 7px; background: #17694a; text-align: center; }
.from-here { flex: none; }
.coach .detour { border-color: var(--amber); background: var(--amber); color: var(--ink); }
.coach .named { border-color: var(--cream); background: var(--cream); color: var(--ink); }

@keyframes pop { from { scale: 1.25; } }
@keyframes blink { 50% { opacity: 0; } }

/* Short laptop. With no picture to give the coach its row, that's kept free, so that the keys stay
   where they were. */
@media (min-width: 681px) and (501px <= height <= 599px) {
  .counter:not(.coached) { padding-bottom: var(--coach-row); }
}

/* Any phone. */
@media (max-width: 680px) {
  .counter { gap: 8px; }
  .jobs { grid-template-columns: 1fr; gap: 5px; }
  .job { display: flex; align-items: center; gap: 10px; padding: 4px 8px; border-radius: 10px; }
  .patch { position: static; flex: 0 0 54px; translate: none; padding: 0; text-align: center; }
  .tiles { flex: 1; justify-content: start; }
  .tile { flex-basis: 32px; font-size: 19px; line-height: 30px; }
  .tray { flex-wrap: wrap; justify-content: space-between; gap: 2px; padding: 8px 8px 4px; }
  .slots { flex-basis: 100%; order: -1; }
  .slot { height: 46px; margin: 0 1px; border-radius: 6px; line-height: 34px; }
  .hint { position: static; translate: none; }
  .hint span { padding: 0 8px; font-size: 12px; line-height: 16px; letter-spacing: clamp(1px, 5vw - 15px, 3px); }
  .tally { flex: none; }
  .slots + .tally { order: 1; }
  .tally b { display: inline; font-size: 16px; }
  .advice { min-height: 40px; margin: 0; font-size: 14px; line-height: 20px; }
  .coach { gap: 4px; margin: 0 0 2px; font-size: 12px; line-height: 18px; }
  .coach span { padding: 0 5px; }

  /* The picture has little to spare, so the job cards give the coach its row. */
  .coached .job { padding-block: 2px; }
  .coached .tile { line-height: 26px; }
}

/* Small phone and short phone. */
@media (max-width: 680px) and (max-height: 662px), (max-width: 359px) {
  .counter { gap: 6px; }
  .advice { min-height: 36px; font-size: 13px; line-height: 18px; }
}

/* Sideways. */
@media (max-height: 500px) and (orientation: landscape) {
  .counter { gap: 4px; }
  .jobs { grid-template-columns: repeat(3, minmax(0, 1fr)); gap: 5px; }
  .job { display: flex; align-items: center; gap: 5px; padding: 3px 5px; border-radius: 10px; }
  .patch { position: static; flex: 0 0 36px; translate: none; padding: 0; font-size: 13px; text-align: center; }
  .tiles { flex: 1; justify-content: start; gap: 2px; min-width: 0; }
  .tile { flex-basis: 28px; font-size: 17px; line-height: 26px; }
  .tray { flex-wrap: nowrap; gap: 6px; padding: 4px 8px; border-radius: 10px; }
  .slots { flex-basis: 0; order: 0; }
  .slot { height: 42px; margin: 0 1px; border-radius: 6px; line-height: 28px; }
  .glyph { font-size: min(22px, 88cqw); }
  .pips { bottom: 3px; }
  .hint { position: static; translate: none; }
  .hint span { padding: 0 8px; font-size: 12px; line-height: 18px; letter-spacing: 1px; }
  .tally { flex: none; font-size: 11px; }
  .slots + .tally { order: 1; }
  .tally b { display: block; font-size: 18px; }
  .advice { min-height: 18px; margin: 0; font-size: 13px; line-height: 18px; }
  .coach { margin: 0 0 2px; font-size: 13px; line-height: calc(var(--coach-row) - 2px - 2 * 2px); }
  .coach span { padding: 0 10px; }
}

@media (forced-colors: active) {
  .job.finished { outline: 2px solid CanvasText; }
  .tray { outline: 1px solid CanvasText; }
  .caret { background: CanvasText; }
  .coach .detour { border-style: dashed; }

  /* The patches and pips keep their colors, since those say who took a letter. */
  .patch, .tile.done, .slot, .coach .named { forced-color-adjust: none; }
  .pips i { box-shadow: 0 0 0 1px; }

  .tile.next { outline: 2px solid CanvasText; outline-offset: -2px; }
  .slot, .slot.spare { outline: 1px solid CanvasText; outline-offset: -1px; background: none; box-shadow: none; }
  .slot.spare { outline-style: dashed; }

  /* A letter that's done or typed is filled. A spare one isn't, and a costly one is underlined. */
  .tile.done, .slot.typed, .coach .named { outline: none; border-color: CanvasText; background: CanvasText; color: Canvas; }
  .slot.typed.astray { background-image: repeating-linear-gradient(-45deg, Canvas 0 3px, CanvasText 3px 6px); color: Canvas; }
  .slot.typed.spare { background-color: Canvas; color: CanvasText; }
  .slot.typed.costly { box-shadow: inset 0 -5px CanvasText; }
}
