@import "stet/look";

@palette { color: #1c7551; gray: warm }

:root {
  --font-size: 15px;
  --serif: "Iowan Old Style", "Palatino Linotype", Palatino, Georgia, "Liberation Serif", serif;
  --paper: light-dark(#f7f3ea, #171614);
  --sheet: light-dark(#fffefb, #211f1c);
  --rule: light-dark(#e5decf, #38342e);
  --holiday: light-dark(#fbe9ae, #4d411b);
}

body { background: var(--paper) }
dialog h2 { font: 700 1.5rem var(--serif) }

/* Whatever belongs to a series is drawn in its ink. */
.ink-green { --ink: light-dark(#1c7551, #62cf9f) }
.ink-orange { --ink: light-dark(#b8500f, #f5a15f) }
.ink-violet { --ink: light-dark(#6d43c0, #b9a0f7) }
.ink-blue { --ink: light-dark(#1f63c4, #80b4fa) }
.ink-pink { --ink: light-dark(#bd2f7b, #f591c4) }
.ink-teal { --ink: light-dark(#0b7285, #5fd0e0) }
.ink-red { --ink: light-dark(#bd2c2c, #f78b84) }
.ink-gold { --ink: light-dark(#826600, #dcc050) }

[class*="ink-"] { --wash: color-mix(in srgb, var(--ink) 11%, var(--sheet)) }

.dot {
  display: inline-block;
  flex: none;
  width: 0.65rem;
  height: 0.65rem;
  border-radius: 50%;
  background: var(--ink);
}

.eyebrow {
  margin: 0;
  color: var(--muted-foreground);
  font-size: 0.72rem;
  font-weight: 700;
  letter-spacing: 0.07em;
  text-transform: uppercase;
}
