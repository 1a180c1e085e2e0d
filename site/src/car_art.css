.paint-cherry { --paint: #e8493c; }
.paint-mint { --paint: #86d6b0; }
.paint-butter { --paint: #f5d469; }
.paint-sky { --paint: #62a9e8; }
.paint-coral { --paint: #f78f62; }
.paint-lilac { --paint: #b49be3; }
.paint-ivory { --paint: #e9dfc8; }

.shadow { fill: rgb(0 0 0 / 0.3); }
.body { fill: var(--paint); }
.roof { fill: color-mix(in srgb, var(--paint) 25%, white); stroke: rgb(29 43 58 / 0.3); stroke-width: 1.5; }
.glass { fill: #7fb4c9; }
.driver { fill: #33506a; }
.stripe { stroke: rgb(255 255 255 / 0.75); stroke-width: 3; stroke-linecap: round; }
.headlamp { fill: #fff6c4; }
.tail-lamp { fill: #a31d18; }
.bumpers { stroke: #d5dde5; stroke-width: 9; stroke-linecap: round; }
.wheel-well { fill: #18202a; }
.tire { fill: #0e1319; }
.whitewall { fill: var(--cream); }
.hubcap { fill: #9fadbb; }
