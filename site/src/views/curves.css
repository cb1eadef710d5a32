.controls { display: flex; flex-wrap: wrap; justify-content: space-between; align-items: center; gap: 0.75rem; }
.controls select { width: auto; max-width: 100%; }

.chart { padding: 2.25rem 0 0 2.2rem; }
svg { overflow: visible; }
.plot { display: block; width: 100%; height: clamp(11rem, 22vw, 16rem); margin-bottom: 0.6rem; }

.rule { stroke: var(--border); }
.tick { fill: var(--muted-foreground); font-size: 0.78rem; text-anchor: end; dominant-baseline: middle; }

polyline { fill: none; stroke: var(--level); stroke-linejoin: round; stroke-linecap: round; vector-effect: non-scaling-stroke; }
.whole { stroke-width: 3.5; }
.without { stroke-width: 2; stroke-dasharray: 5 6; }
.ring { fill: color-mix(in srgb, var(--level) 14%, transparent); stroke: var(--level); }
.drop { stroke: var(--level); }
.pin { fill: var(--card); stroke: var(--level); stroke-width: 3; }
.flag { fill: var(--foreground); font-size: 0.9rem; font-weight: 700; text-anchor: middle; }

.tiles { display: flex; flex-direction: column; gap: 2px; padding: 0 12%; }
.tile { height: 10px; min-height: 0; padding: 0; cursor: pointer; border-radius: 2px; background: var(--level); }

.legend { display: flex; flex-wrap: wrap; gap: 0.3rem 1rem; color: var(--muted-foreground); font-size: 0.88rem; }
