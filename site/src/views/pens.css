.rack, .pens { display: flex; flex-wrap: wrap; gap: 6px; align-items: center; }
.rack { justify-content: space-between; }
.pens > span { margin: 0 4px 0 10px; }

.pen {
  flex: none;
  display: flex;
  gap: 7px;
  align-items: center;
  height: 32px;
  padding: 0 12px;
  border: 1px solid var(--border);
  border-radius: 8px;
  white-space: nowrap;
}

.pen:hover { background: var(--muted); }
.pen[aria-pressed="true"] { border-color: var(--foreground); background: var(--accent); }

i {
  width: 20px;
  height: 10px;
  background: repeating-linear-gradient(90deg, transparent 0 4px, #fff8 4px 8px) var(--cloth);
}

i.gold { border-radius: 5px; background: var(--gold); }

@media (width < 700px) {
  .pens { flex-wrap: nowrap; overflow-x: auto; }
}
