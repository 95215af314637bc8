.ballast {
  fill: rgb(255 196 92 / 0.15);
  shape-rendering: crispEdges;
}

.track { fill: none; stroke-linejoin: round; }
.sleepers { stroke: #8a6544; stroke-width: 17; stroke-dasharray: 3 5; }
.rails { stroke: #cfc6bb; stroke-width: 10; }
.between-rails { stroke: #2b2230; stroke-width: 7; }

.lead-note { fill: var(--gold); stroke: #5b3d12; stroke-width: 1; }
