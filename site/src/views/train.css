.train { position: absolute; inset: 0; width: 100%; pointer-events: none; will-change: transform; }

.playhead { fill: rgb(255 242 196 / 0.35); }
.engine, .carriage { fill: #d8483f; stroke: #2a0f12; stroke-width: 1.5; }
.roof { fill: #f6e7cf; }
.funnel { fill: #2a0f12; stroke: var(--gold); stroke-width: 1.5; }
.windows { stroke: #ffe9a3; stroke-width: 2; stroke-dasharray: 4 2; }

.siding { width: 280px; mask: linear-gradient(90deg, transparent, black 15% 80%, transparent); }
.sleepers { stroke: #8a6544; stroke-width: 17; stroke-dasharray: 3 5; }
.rails { stroke: #cfc6bb; stroke-width: 1.5; }
.waiting { transition: translate 0.8s ease-in-out; }
.departed { translate: 240px; }

/* With `display: none`, the train in the market would lose the gradient of its beam. */
@media (width < 1240px) { .siding { position: absolute; width: 0; } }
@media (prefers-reduced-motion: reduce) { .waiting { transition: none; } }
