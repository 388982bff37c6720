.callouts, svg { position: absolute; inset: 0; width: 100%; height: 100%; pointer-events: none }
line { stroke: #6485a8; stroke-width: 1.5; stroke-linecap: round }
path { stroke: white; stroke-width: 1.5 }
circle { fill: white; stroke: #0e2238; stroke-width: 2 }

text {
  fill: white;
  stroke: #0e2238;
  stroke-width: 5;
  stroke-linejoin: round;
  paint-order: stroke;
  text-anchor: middle;
  dominant-baseline: central;
  font: 700 12px var(--font-sans);
}

.flag { position: absolute; display: flex; translate: -50% -50%; pointer-events: auto }
.flag.behind { opacity: 0.6 }
.flag :global(.pin) { box-shadow: 0 0 0 2px #0e2238 }
.flag :global(.pin[aria-pressed="true"]) { box-shadow: 0 0 0 2px #0e2238, 0 0 0 4px white }
