.weave { display: block; width: 100%; }
text { fill: var(--ink); text-anchor: middle; }
.letter { font: 700 21px var(--font-receipt); }
.letter.idle { fill: #8a8f96; }
.thread { stroke: var(--crew); stroke-width: 2; stroke-linecap: round; }
.bead circle { fill: var(--crew); }
.bead text { font: 700 12px var(--font-receipt); }

/* Forced colors replace the paper, and leave an SVG's fills alone. */
@media (forced-colors: active) {
  .letter { fill: CanvasText; }
  .letter.idle { fill: GrayText; font-weight: 400; }
  .thread, .bead circle { stroke: CanvasText; stroke-width: 1; }
}
