.train { position: absolute; inset: 0; width: 100%; pointer-events: none; will-change: transform; }

.playhead { fill: rgb(255 242 196 / 0.35); }
.engine, .carriage { fill: #d8483f; stroke: #2a0f12; stroke-width: 1.5; }
.roof { fill: #f6e7cf; }
.funnel { fill: #2a0f12; stroke: var(--gold); stroke-width: 1.5; }
.windows { stroke: #ffe9a3; stroke-width: 2; stroke-dasharray: 4 2; }
