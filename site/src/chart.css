.chart h2 {
  margin: 0 0 6px;
  color: var(--muted-foreground);
  font: 0.85rem var(--font-sans);
  letter-spacing: 0;
}

ul {
  display: grid;
  grid-template-columns: minmax(0, 1fr);
  gap: 2px;
  margin: 0;
  padding: 0;
  list-style: none;
}

li {
  display: flex;
  align-items: center;
  gap: 4px;
  margin: 0;
  padding: 3px 10px 3px 6px;
  border-radius: 7px;
  font-size: 0.92rem;
}

.held { background: var(--panel) }
svg { width: 108px; min-width: 0; margin-right: 4px }

/* Where a line is short of room, its words wrap, and only then do its dice shrink. */
.title { flex-shrink: 1000; margin-right: 4px }
small { display: inline-block; color: var(--muted-foreground) }
b { margin-left: auto; color: var(--gold) }

.holder {
  flex: none;
  width: 18px;
  border-radius: 50%;
  background: var(--section-color);
  color: var(--ink);
  font: 700 11px / 18px var(--font-sans);
  text-align: center;
}
