/* The stage is about square, and is no taller than the window, even on a phone held sideways. */
.stage {
  container-type: inline-size;
  position: relative;
  justify-self: center;
  width: min(100%, max(300px, 100dvh - 24px));
  scroll-margin: 16px 0 4px;
  padding: 2% 5% 0;
  border-radius: 9% 9% 12px 12px;
  background:
    radial-gradient(90% 60% at 50% 0%, #ffd98a30, transparent),
    repeating-linear-gradient(90deg, #261a48, #32235c 3%, #261a48 6.25%);
  box-shadow: inset 0 0 60px #0b0718, 0 0 0 2px #6b5330, 0 20px 60px #0008;
  transition: box-shadow 0.6s;
}

.chord { box-shadow: inset 0 0 140px #ffd36e90, 0 0 0 2px var(--gold), 0 0 70px #ffd36e50 }

.past { box-shadow: inset 0 0 60px #0b0718, 0 0 0 2px var(--drowsy), 0 20px 60px #0008 }

/* Where the podium is below the stage, a look back leaves room for it. */
@media (width < 560px), (width < 880px) and (height > 480px) {
  .past { width: min(100%, max(300px, 100dvh - 330px)) }
}

.risers {
  position: relative;
  display: grid;
  grid-template-rows: repeat(4, 1fr);
  aspect-ratio: 600 / 640;
}

.riser {
  display: grid;
  grid-template: minmax(0, 130fr) minmax(0, 30fr) / repeat(5, minmax(0, 1fr));
  min-height: 0;
}

.place {
  position: relative;
  display: block;
  min-height: 0;
  padding: 0;
  border-radius: 14px;
  background: none;
  opacity: 1;
  cursor: default;
  touch-action: manipulation;
}

.open .place { cursor: pointer }
.open .place:hover { background: #ffffff12 }

.open .place[aria-pressed="true"] {
  background: linear-gradient(#ffd36e10, #ffd36e58);
  box-shadow: inset 0 0 0 2px var(--gold);
}

.riser, .place { transition: filter 0.4s }
.offstage { filter: brightness(0.45) saturate(0.7) }

.banner {
  position: absolute;
  top: 0;
  left: 50%;
  margin: 0;
  padding: 2px 16px;
  translate: -50% -50%;
  border-radius: 1em;
  background: var(--drowsy);
  color: var(--ink);
  font-weight: 700;
  white-space: nowrap;
}

.shade {
  position: absolute;
  inset: 2% 2% 0;
  border-radius: 40% 40% 8px 8px;
  background: linear-gradient(#3fa9f550, #3fa9f5d0);
  transition: opacity 0.2s;
}

.turn, .risk {
  position: absolute;
  right: 9%;
  bottom: 46%;
  min-width: 1.55em;
  border-radius: 1em;
  background: var(--drowsy);
  color: var(--ink);
  font: 700 max(11px, 2.4cqw) / 1.55 var(--font-sans);
  text-align: center;
}

.risk {
  right: 2%;
  bottom: 48%;
  padding: 0 0.35em;
  font-size: max(11px, 2.1cqw);
  background: #0d2747;
  color: #c9eeff;
  box-shadow: 0 0 0 1px var(--drowsy);
}

.best {
  position: absolute;
  z-index: 1;
  top: 0;
  left: 0;
  width: 1.3em;
  border-radius: 50%;
  background: var(--mint);
  color: var(--ink);
  font: max(13px, 3.2cqw) / 1.3 var(--font-sans);
  text-align: center;
}

.place:has(.best) { background: #8ff0d024; box-shadow: inset 0 0 0 2px var(--mint) }

.plaque {
  grid-column: 1 / -1;
  display: flex;
  align-items: center;
  gap: 2.5cqw;
  margin: 0 -3.5%;
  padding: 0 4cqw;
  border-top: 0.5cqw solid #b9824c;
  border-radius: 3px 3px 6px 6px;
  background: linear-gradient(#6a3f22, #45260f);
  box-shadow: 0 6px 12px #0007;
  color: #fdf0d8;
  font-size: max(12px, 2.6cqw);
  line-height: 1;
  white-space: nowrap;
}

.section {
  color: var(--section-color);
  font-size: 0.82em;
  font-weight: 700;
  letter-spacing: 0.12em;
  text-transform: uppercase;
}

.harmony { margin-left: auto; font-weight: 700 }
.harmony small { margin-left: 0.3em; color: #e3c9a3; font-size: 0.88em; font-weight: 400 }
.points { min-width: 1.3em; color: var(--gold); font-size: 1.25em; text-align: right }

/* On a small stage the badges can't shrink with the dice, so they move up to clear the pips. */
@container (width < 460px) {
  .turn { right: 0; bottom: 56% }
  .risk { z-index: 1; right: -8%; bottom: 56%; padding: 0 0.2em; line-height: 1.3 }

  /* The banner has to fit between the top row's heads and the 16px that's kept above the stage. */
  .banner { padding: 0 12px; translate: -50% -15px; font-size: 13px; line-height: 17px }
}

@container (width < 262px) {
  .harmony small { display: none }
}

@media (prefers-reduced-motion: no-preference) {
  .points, .turn { animation: pop 0.4s ease-out }
  .chord .place { animation: swell 2.4s ease-in-out }
}

@keyframes pop { from { scale: 1.8 } }
@keyframes swell { 15%, 75% { translate: 0 -6%; scale: 1.06 } }
