.booths {
  display: grid;
  grid-template-columns: repeat(auto-fill, minmax(232px, 1fr));
  gap: 14px;
  outline: none;
}

.booth {
  position: relative;
  display: flex;
  flex-direction: column;
  gap: 12px;
  padding: 34px 14px 14px;
  overflow: hidden;
  border-radius: 10px;
  background: var(--card);
}

.booth::before {
  content: "";
  position: absolute;
  inset: 0 0 auto;
  height: 24px;
  background: repeating-linear-gradient(90deg, transparent 0 22px, #fff9 22px 44px) var(--cloth);
  mask: radial-gradient(circle at 11px 12px, black 11px, transparent 11.7px) 0 0 / 22px 24px,
    linear-gradient(black 12px, transparent 0);
  transition: translate 0.3s;
}

.chosen { box-shadow: 0 0 0 2px var(--cloth); }
.hushed::before { translate: 0 -16px; }

/* The lead's booth has a length of track in place of an awning. */
.lead { --cloth: var(--gold); }
.lead::before {
  top: 4px;
  height: 20px;
  background: linear-gradient(transparent 4px, var(--gold) 0 6px, transparent 0 14px, var(--gold) 0 16px, transparent 0),
    repeating-linear-gradient(90deg, transparent 0 7px, #8a6544 7px 12px);
  mask: none;
}

h3, .signboard input { font: 700 1.2rem / 2rem var(--font-heading); }
h3, .signboard { min-height: 34px; }
.signboard { display: flex; align-items: center; }
.signboard input { flex: 1; min-width: 0; margin-left: -6px; padding: 0 6px; border-color: transparent; background: none; box-shadow: none; }
.signboard input:hover { border-color: var(--input); }

.pair { display: grid; grid-template-columns: minmax(0, 1fr) 86px; gap: 6px; }
select { width: 100%; min-width: 0; }
fieldset { display: grid; gap: 6px; margin: 0; padding: 0; border: 0; }
legend { margin-bottom: 6px; color: var(--muted-foreground); font-weight: 400; }

.actions { display: grid; gap: 6px; margin-top: auto; }
.open-stall { justify-self: start; }
