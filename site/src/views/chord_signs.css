.signs { display: grid; grid-column: 2; grid-auto-flow: column; grid-auto-columns: minmax(0, 1fr); }

.sign {
  display: flex;
  gap: 3px;
  align-items: center;
  padding: 5px 0 5px 8px;
  border: solid var(--border);
  border-width: 0 0 1px 1px;
}

.lantern {
  flex: none;
  width: 22px;
  min-height: 0;
  padding: 0;
  border-block: 2px solid #0b0918;
  border-radius: 9px;
  background: #7c2f38;
  font-size: 11px;
  line-height: 19px;
  text-align: center;
  cursor: pointer;
  transition: background 0.3s, box-shadow 0.3s;
}

.lantern:hover { background: #a63f4a; }
.lit .lantern { background: var(--gold); color: #2a1b00; box-shadow: 0 0 18px 4px rgb(255 170 60 / 0.6); }

select {
  field-sizing: content;
  width: auto;
  min-width: 0;
  height: 24px;
  min-height: 0;
  padding: 0 9px;
  border-color: transparent;
  background: var(--muted);
  cursor: pointer;
  box-shadow: none;
  font-weight: 600;
}

select:hover { border-color: var(--input); }
