.crew-mo { --skin: #a86a44; }
.crew-dot { --skin: #f5c9a3; }
.crew-gus { --skin: #dfa57a; }

path { stroke-linecap: round; stroke-linejoin: round; }

.shadow { fill: rgb(0 0 0 / 0.3); }
.skin { fill: var(--skin); }
.shirt { fill: var(--crew); stroke: var(--ink); stroke-width: 1.5; }
.sleeve { stroke: var(--crew); stroke-width: 10; }
.trousers { stroke: #dfe6ec; stroke-width: 13; }
.shoes { stroke: #0e1319; stroke-width: 8; }
.belt { stroke: var(--ink); stroke-width: 4; }
.dark { fill: var(--ink); }
.hair { fill: #8a3d1c; }
.mustache { fill: white; }
.smile { fill: none; stroke: var(--ink); stroke-width: 2; }
.tool { fill: #cfd9e2; stroke: var(--ink); stroke-width: 1.5; }
.handle { fill: none; stroke: #cfd9e2; stroke-width: 2.5; }

.bubble path { fill: var(--crew); stroke: var(--ink); stroke-width: 3; }
.bubble .tick { fill: none; stroke-width: 5; }
.bubble text { fill: var(--ink); font: 800 30px var(--font-sans); text-anchor: middle; }

.hopping { animation: hop 0.3s ease-out; }
.working-arm { transform-origin: 13px -74px; }
.hopping .working-arm { animation: work 0.45s ease-in-out; }
.free-arm { transform-origin: -13px -74px; }
.waving { rotate: 115deg; animation: wave 0.35s 6 alternate ease-in-out; }

@keyframes hop { 40% { translate: 0 -14px; } }
@keyframes work { 30% { rotate: -40deg; } 70% { rotate: 10deg; } }
@keyframes wave { to { rotate: 85deg; } }
