.earlier { max-width: 22rem; margin-top: 4px; padding-top: 4px; border-top: 1px solid var(--border); }
#earlier-songs { padding: 6px 8px 2px; color: var(--muted-foreground); font-size: 0.85em; font-weight: 600; }
.earlier :global([role="menuitem"]) { display: block; padding-block: 5px; white-space: normal; overflow-wrap: anywhere; }
small { display: block; color: var(--muted-foreground); }
