.cloth { transition: transform 0.4s cubic-bezier(0.3, 1.25, 0.5, 1); }
.dyed { fill: var(--cloth); }
.pale { fill: color-mix(in srgb, var(--cloth) 50%, white); }
.tail { fill: color-mix(in srgb, var(--cloth) 70%, white); opacity: 0.45; transition: transform 0.4s; }
.pole { fill: color-mix(in srgb, var(--cloth) 15%, black); }

.outline, .rope, .cross { fill: none; stroke: var(--cloth); opacity: 0; transition: opacity 0.4s; }
.outline { stroke-dasharray: 2 2; }
.folded .outline { opacity: 0.6; }
.folded .cross { opacity: 1; stroke-width: 2; }
.folded .rope { opacity: 0.35; }

.crowding { --cloth: var(--alarm); }
.crowding .outline { opacity: 1; stroke-width: 3; stroke-dasharray: none; }

@media (prefers-reduced-motion: reduce) {
  .cloth, .tail, .outline, .rope, .cross { transition: none; }
}
