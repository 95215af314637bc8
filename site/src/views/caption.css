.caption { min-height: 1lh; margin: 0 0 -8px; color: var(--muted-foreground); text-align: center; }
.caption:has(b) { color: var(--foreground); }
b { color: var(--cloth, var(--gold)); }

/* There's room for the longest story, so the page doesn't jump as the pointer moves. */
@media (width < 1460px) { .caption { min-height: 2lh; } }
@media (width < 760px) { .caption { min-height: 4lh; } }
@media (width < 420px) { .caption { min-height: 5lh; } }
