/* Two fingers on the keys are typing, and not pinching. */
.keyboard { display: grid; gap: var(--key-row-gap); width: min(100%, 600px); margin: 0 auto; touch-action: pan-x pan-y; }

.keys { display: flex; justify-content: center; gap: 5px; }

.key {
  position: relative;
  flex: 0 0 calc(10% - 4.5px);
  min-width: 0;
  height: var(--key-height);
  min-height: 0;
  padding: 0;
  border: 0;
  border-radius: 7px;
  background: #4a5d73;
  box-shadow: 0 2px 0 var(--well);
  color: var(--cream);
  font: 700 17px var(--font-sans);
  user-select: none;
}

.key:hover { filter: brightness(1.15); }
.key:active { translate: 0 2px; box-shadow: none; }
.key.dead-end, .key:disabled { background: var(--panel); color: #74879c; }
.key.broad { flex-grow: 1; }
.key.bar { flex-grow: 3; font-size: 15px; }
.key.action { flex: 0 0 calc(25% - 4px); font-size: 15px; }
.key.ready { background: var(--red); color: white; }
.key small { color: inherit; font-size: 11px; }

/* The key that Show me names is the only light one, and the only one with a ring round it. */
.key.named { z-index: 1; background: var(--cream); box-shadow: 0 0 0 2px var(--ink), 0 0 0 4px var(--cream); color: var(--ink); }

/* A finger that landed on a pip would never be heard to lift, once that pip had gone. */
.pips { position: absolute; inset: auto 4px 3px; display: flex; gap: 2px; pointer-events: none; }
.pips i { flex: 1; height: 4px; border-radius: 2px; background: var(--crew); }

.enter { display: flex; }

/* Any phone. The keys only have to shrink on a short one. */
@media (max-width: 680px) {
  .enter { display: none; }
  .key { height: clamp(28px, var(--room-for-keys) / 4, var(--key-height)); }
  .key.action { flex: 0 0 24%; font-size: 13px; line-height: 15px; }
  .key small { display: block; }
}

/* Sideways. With no picture, it's the keys that give the coach its row. */
@media (max-height: 500px) and (orientation: landscape) {
  .keyboard { width: min(100%, 720px); }
  .key { height: clamp(26px, var(--room-for-keys) / 4, var(--key-height)); }
  .coached .key { height: clamp(26px, (var(--room-for-keys) - var(--coach-row)) / 4, var(--key-height)); }
  .key.action { font-size: 14px; }
  .key small { display: inline; }
}

/* A lit key has a frame, a dim one has none, and the one to press is filled. */
@media (forced-colors: active) {
  .key { border: 2px solid ButtonText; }
  .key.dead-end, .key:disabled { border-color: Canvas; background: Canvas; color: GrayText; font-weight: 400; opacity: 1; }
  .key.ready, .key.named { forced-color-adjust: none; background: ButtonText; color: ButtonFace; }
  .key.ready { box-shadow: none; }
  .key.named { box-shadow: 0 0 0 2px Canvas, 0 0 0 5px CanvasText; }
  .pips { bottom: -2px; }
  .pips i { forced-color-adjust: none; box-shadow: 0 0 0 1px CanvasText; }
}
