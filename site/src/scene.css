.scene {
  --sky-high: #4db7c9;
  --sky-middle: #a9e0d8;
  --sky-low: #fdeec5;
  --sun: #fff6cf;
  --sun-drop: 0px;
  --cloud: #e6f7f1;
  --mesa-far: #eeb08a;
  --mesa-near: #dd9067;
  --sand: #f0c88c;
  --cactus: #3f8f6b;
  --pane: #c4e6e6;
  --glow: 0;
  --coach-room: 0px;
  overflow: hidden;
}

/* The picture gives the coach its row, so that the keys stay where they were. */
.scene.coached { --coach-room: var(--coach-row); }

.scene.dusk {
  --sky-high: #2b2a5e;
  --sky-middle: #a4497a;
  --sky-low: #ffa864;
  --sun: #ffd98a;
  --sun-drop: 128px;
  --cloud: #8d4c82;
  --mesa-far: #71396a;
  --mesa-near: #532f5c;
  --sand: #5f4560;
  --cactus: #2a2440;
  --pane: #ffe29a;
  --glow: 0.13;
}

svg {
  display: block;
  width: 100%;
  height: min(var(--room-for-picture) - var(--coach-room), 30vw, 520px);
  overflow: visible;
}

.space { fill: #46586d; transition: fill 0.2s; }
.space.at-stake { fill: #ff6a58; }

.spot { scale: 1.22; transition: translate 1s ease-in-out, scale 1s ease-in-out; }
.spot.waiting { scale: 0.4; }
.spot:not(.waiting, .at-pump) { transition: translate 2.2s cubic-bezier(0.5, 0, 0.9, 0.7); }

.arriving { animation: arrive 1.3s ease-out; }
@keyframes arrive { from { translate: 1800px; opacity: 0; } 20% { opacity: 1; } }

/* Any phone shows just the pump and the front of the line. The drawing is 1400 by 380, and its
   x of 655 goes in the middle. */
@media (max-width: 680px) {
  svg {
    --height: min(var(--room-for-picture), 52vw);
    width: calc(var(--height) * 1400 / 380);
    max-width: none;
    height: var(--height);
    margin-left: calc(50% - var(--height) * 655 / 380);
  }
}

/* Short laptop, short phone and sideways need all their height for the counter and the keys. */
@media (max-height: 599px), (max-width: 680px) and (max-height: 619px) {
  .scene { display: none; }
}
