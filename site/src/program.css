.program { margin: 0; padding: 0; list-style: none }
li { display: flex; align-items: baseline; margin: 0; padding: 3px 0; transition: opacity 0.4s }
li b { margin-left: auto; color: var(--gold) }

.section {
  width: 7.5em;
  color: var(--section-color);
  font-size: 0.78em;
  font-weight: 700;
  letter-spacing: 0.1em;
  text-transform: uppercase;
}

.unsung { visibility: hidden; opacity: 0 }

.total {
  margin-top: 4px;
  padding: 6px 0 0;
  border-top: 1px solid var(--panel-edge);
  font: 700 1.3rem var(--font-heading);
}

.skip { align-self: end }
.longest { display: flex; align-items: center; justify-content: space-between; gap: 12px }
.longest button { flex: none }
p { margin: 0; color: var(--muted-foreground); font-size: 0.9rem; line-height: 1.35 }
