@import "stet/look";

@palette { color: #e0a94f; gray: cool }

:root {
  --font-sans: "Iowan Old Style", "Palatino Linotype", Palatino, Georgia, "Liberation Serif", serif;
  --font-heading: var(--font-sans);
  --font-size: 17px;
  --radius: 4px;

  --paper: #f4ead2;
  --blue-paper: #dde6ec;
  --ink: #2a2320;
  --faint-ink: #675b4d;
  --red-ink: #9c2f27;
  --blue-ink: #203354;
  --green-ink: #27603c;
  --chalk: #efe4cd;
  --faint-chalk: #bfb097;
  --candle: #f0c274;
}

body {
  background: #1c1513;
  color: var(--chalk);
}

/* Each meaning has a color, which its swan wears on the wing. */
.as-apology { --tint: #a9c7e0 }
.as-promise { --tint: #ecc96f }
.as-payment { --tint: #a8cf9f }
.as-plea { --tint: #c4b2e0 }
.as-invitation { --tint: #f2ac7c }
.as-endearment { --tint: #f0a3b5 }
.as-insult { --tint: #e2766a }

.caption {
  margin: 0;
  font-size: .76rem;
  font-weight: 600;
  letter-spacing: .14em;
  text-transform: uppercase;
}

/* How far a row or a column is pleated, from 0 to 1. Registering these lets them be animated. */
@property --down { syntax: "<number>"; inherits: true; initial-value: 0 }
@property --across { syntax: "<number>"; inherits: true; initial-value: 0 }

@keyframes arrive {
  from { opacity: 0; translate: 0 14px }
}

@media (prefers-reduced-motion: reduce) {
  *, ::before, ::after { animation: none !important; transition: none !important }
}
