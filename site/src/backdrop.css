/* The colors that change with the time of day come from scene.css. */
.sky-high { stop-color: var(--sky-high); }
.sky-middle { stop-color: var(--sky-middle); }
.sky-low { stop-color: var(--sky-low); }
.sun { fill: var(--sun); translate: 0 var(--sun-drop); }
.cloud { fill: none; stroke: var(--cloud); stroke-width: 20; stroke-linecap: round; }
.mesas.far { fill: var(--mesa-far); }
.mesas.near { fill: var(--mesa-near); }
.sand { fill: var(--sand); }
.cactus { fill: none; stroke: var(--cactus); stroke-width: 12; stroke-linecap: round; }
.asphalt { fill: var(--asphalt); }
.curb { fill: #8795a5; }

.wall, .globe { fill: var(--cream); }
.post { fill: #e4d8bf; }
.trim { fill: var(--red); }
.door, .pump { fill: #2f8f8c; }
.pane { fill: var(--pane); }
.dial { stroke: var(--ink); stroke-width: 4; }
.glow { fill: #ffeeb0; opacity: var(--glow); }
.signboard { fill: var(--ink); stroke: var(--cream); stroke-width: 4; }

text { text-anchor: middle; }
.open { fill: var(--red); font: 800 23px var(--font-sans); }
.sign { fill: #fff3d6; font: italic 700 35px var(--font-heading); filter: drop-shadow(0 0 7px #ff5d4a); }
.caption { fill: var(--soft); font: 700 16px var(--font-sans); letter-spacing: 2px; }
.count { fill: var(--cream); font: 800 33px var(--font-sans); }
.count.jammed { font-size: 22px; }
.seconds { fill: #ffc24b; font: 800 23px var(--font-sans); }
.full .signboard { fill: var(--red); }
.full .caption, .full .seconds { fill: white; }

/* The picture keeps its own colors, and these are the two that are faint. */
@media (forced-colors: active) {
  .open { fill: var(--ink); }
  .full .count { fill: white; }
}
