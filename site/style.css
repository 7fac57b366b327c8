@import "stet/look";

@palette { color: #8f6fe8 }

:root {
  --radius: 10px;
  --font-heading: "Iowan Old Style", "Palatino Linotype", Palatino, Georgia, "Liberation Serif", serif;
  --gold: #ffd36e;
  --drowsy: #6fd3ff;
  --mint: #8ff0d0;
  --loss: #ff9c9c;
  --ink: #120c26;
  --panel: #1e1738;
  --panel-edge: #372c5e;
}

/* The hall is dark whatever the device prefers, so its grays are set to match the curtain. */
.hall {
  --muted-foreground: #b3a9d4;
  --secondary: #332859;
  --popover: var(--panel);
  --card: var(--panel);
  --border: var(--panel-edge);
}

html { background: #0f0b1f }
body { min-height: 100dvh; background: radial-gradient(120% 80% at 40% 0%, #221744, #0f0b1f) }

.row-0 { --section-color: #ff8fa8 }
.row-1 { --section-color: #ffb95e }
.row-2 { --section-color: #7fd6a2 }
.row-3 { --section-color: #84c2ff }

.dialog-title { color: var(--gold); font-size: 1.6rem; font-family: var(--font-heading) }

/* On a phone a data table makes a card of each row, with a line for each cell. These cards have
   their figures side by side, to keep them short, in columns that each table sets for itself. */
@media (width < 48rem) {
  .short-cards tr:has(.row-link) { display: grid; padding-block: 8px }
  .short-cards tr:has(.row-link) td { display: block; padding: 0 }
  .short-cards tr::before, .short-cards tr::after { content: none }

  .short-cards td.numeric::before {
    float: none;
    display: block;
    width: auto;
    margin: 0;
    font-size: 0.7rem;
    white-space: nowrap;
  }
}
