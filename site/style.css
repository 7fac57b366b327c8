@import "stet/look";

@palette { color: #8f6fe8 }

:root {
  --radius: 10px;
  --font-heading: "Iowan Old Style", "Palatino Linotype", Palatino, Georgia, "Liberation Serif", serif;
  --gold: #ffd36e;
  --drowsy: #6fd3ff;
  --mint: #8ff0d0;
  --loss: #ff9c9c;
  --panel: #1e1738;
  --panel-edge: #372c5e;
}

/* The hall is dark whatever the device prefers, so its grays are set to match the curtain. */
.hall {
  --muted-foreground: #b3a9d4;
  --secondary: #332859;
  --popover: var(--panel);
  --card: var(--panel);
  --border: var(--panel-edge);
}

html { background: #0f0b1f }
body { min-height: 100dvh; background: radial-gradient(120% 80% at 40% 0%, #221744, #0f0b1f) }

.row-0 { --section-color: #ff8fa8 }
.row-1 { --section-color: #ffb95e }
.row-2 { --section-color: #7fd6a2 }
.row-3 { --section-color: #84c2ff }
