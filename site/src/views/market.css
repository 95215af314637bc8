#scroller {
  overflow-x: auto;
  border: 1px solid var(--border);
  border-radius: 12px;
  background: linear-gradient(#1b1735, #221a38 60%, #2a1c36);
}

.street { display: grid; grid-template-columns: 28px 1fr; }

svg { display: block; width: 100%; }

.pitch-labels { position: relative; font-size: 11px; color: var(--muted-foreground); }
.pitch-labels span { position: absolute; left: 6px; translate: 0 -50%; }

.black-key { fill: rgb(0 0 0 / 0.16); }
.beat { stroke: rgb(255 255 255 / 0.035); }
.bar-line { stroke: rgb(255 255 255 / 0.13); }

.stall { transition: opacity 0.2s; }
.faint { opacity: 0.22; }

.cursor { fill: none; stroke: white; stroke-width: 1.2; scroll-margin: 40px; }
.nib { fill: rgb(255 255 255 / 0.35); }
