h2 { margin: 0; color: var(--drowsy); font: 700 0.95rem / 1.25 var(--font-sans); letter-spacing: 0 }

.steps { display: flex; flex-wrap: wrap; gap: 6px }

.steps button {
  flex: 1 1 68px;
  min-width: 0;
  min-height: 44px;
  padding: 0 4px;
  font-size: 0.85rem;
  font-weight: 700;
  line-height: 1.1;
  white-space: normal;
}

.steps .return { flex-basis: 96px }
.steps .step { flex: 0 0 44px }
.step[aria-disabled="true"] { opacity: 0.4 }

.choices {
  display: flex;
  flex-wrap: wrap;
  justify-content: space-between;
  gap: 0 10px;
  margin: 0;
  font-size: 0.88rem;
  line-height: 1.3;
}

.choices > :first-child b { color: var(--gold) }
.choices > :last-child { color: var(--mint) }
