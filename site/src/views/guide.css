.guide {
  display: grid;
  grid-template-columns: repeat(auto-fit, minmax(280px, 1fr));
  gap: 24px 48px;
  margin-top: 16px;
  padding-top: 24px;
  border-top: 1px solid var(--border);
  color: var(--muted-foreground);
}

section { display: grid; gap: 8px; align-content: start; }
h2, b { color: var(--foreground); }
p, ol, h2 { margin: 0; }
