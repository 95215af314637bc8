.signal-box { display: flex; flex-wrap: wrap; gap: 12px 28px; align-items: center; }

.play { width: 112px; height: 46px; border-radius: 999px; font-size: 1.05rem; font-weight: 700; }

.slider { flex: 1 1 130px; gap: 2px; }
.slider span { display: flex; justify-content: space-between; color: var(--muted-foreground); }
.slider b { color: var(--foreground); font-variant-numeric: tabular-nums; }
.slider input { width: 100%; }
.clearance { flex: 3 1 180px; }
.clearance b { color: var(--gold); }

.length { display: flex; gap: 8px; align-items: center; }
.length label { color: var(--muted-foreground); }

/* The comparison switch is a railway signal, with a red lamp and a green one. */
.comparison {
  display: flex;
  padding: 4px;
  border: 1px solid var(--border);
  border-radius: 999px;
  background: #0b0918;
}

.comparison button {
  display: flex;
  gap: 8px;
  align-items: center;
  height: 36px;
  padding: 0 14px;
  border-radius: 999px;
  color: var(--muted-foreground);
  font-weight: 600;
  white-space: nowrap;
}

.comparison button::before { content: ""; width: 12px; height: 12px; border-radius: 50%; background: var(--lamp); opacity: 0.3; }
.comparison [aria-pressed="true"] { background: var(--accent); color: var(--foreground); }
.comparison [aria-pressed="true"]::before { opacity: 1; box-shadow: 0 0 10px var(--lamp); }
.version-as_written { --lamp: var(--alarm); }
.version-making_way { --lamp: var(--all-clear); }

@media (width < 700px) {
  .signal-box { column-gap: 12px; }
  .play { flex: 1 1 96px; padding: 0; }
  .comparison button { padding: 0 11px; }
}
