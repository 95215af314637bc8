#scroller {
  overflow-x: auto;
  border: 1px solid var(--border);
  border-radius: 12px;
  background: linear-gradient(#1b1735, #221a38 60%, #2a1c36);
}

.street {
  --labels: 28px;
  display: grid;
  grid-template-columns: var(--labels) minmax(0, 1fr);
  width: calc(var(--labels) + (max(100%, var(--least-width)) - var(--labels)) * var(--bars) / 8);
}

svg { display: block; width: 100%; }

.pitch-labels { position: sticky; left: 0; z-index: 1; pointer-events: none; font-size: 11px; color: var(--muted-foreground); }
.pitch-labels span { position: absolute; left: 3px; padding: 0 3px; border-radius: 4px; background: #1f1937; translate: 0 -50%; }

.black-key { fill: rgb(0 0 0 / 0.16); }
.beat { stroke: rgb(255 255 255 / 0.035); }
.bar-line { stroke: rgb(255 255 255 / 0.13); }

.stall { transition: opacity 0.2s; }
.faint { opacity: 0.22; }

.cursor { fill: none; stroke: white; stroke-width: 1.2; scroll-margin: 40px; }
.nib { fill: rgb(255 255 255 / 0.35); }
