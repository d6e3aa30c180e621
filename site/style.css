@import "stet/look";

@palette { color: #e0a94f; gray: warm }

:root {
  --font-sans: "Iowan Old Style", "Palatino Linotype", Palatino, Georgia, "Liberation Serif", serif;
  --font-heading: var(--font-sans);
  --font-size: 17px;
  --radius: 4px;

  --paper: #f4ead2;
  --blue-paper: #dde6ec;
  --ink: #2a2320;
  --faint-ink: #675b4d;
  --red-ink: #9c2f27;
  --blue-ink: #203354;
  --green-ink: #27603c;
  --chalk: #efe4cd;
  --faint-chalk: #bfb097;
  --candle: #f0c274;
  --lift: 0 10px 22px #0008;
}

body { background: #1c1513 }
p { margin: 0 }

/* A plank table by candlelight. */
.room {
  min-height: 100dvh;
  background:
    radial-gradient(ellipse 55% 420px at 50% 430px, #8a5a2a55, #0000),
    repeating-linear-gradient(#0000 0 138px, #00000018 138px 140px),
    #241a16;
  color: var(--chalk);
}

/* It's night until the story ends, and then the day depends on how. */
.sky-night { --zenith: #141a36; --horizon: #4b4a75; --distance: #272846; --shallows: #343d66; --deeps: #151d33 }
.sky-ruin { --zenith: #1d2124; --horizon: #596063; --distance: #33393c; --shallows: #3d474a; --deeps: #171c1e }
.sky-forgiveness { --zenith: #24568a; --horizon: #9dbfcc; --distance: #5a7a94; --shallows: #5f95b0; --deeps: #27526f }
.sky-romance { --zenith: #43285a; --horizon: #e58e84; --distance: #7d4868; --shallows: #a9617b; --deeps: #43294f }

.colophon { display: flex; justify-content: center; gap: 1.6rem; padding: .6rem 1rem 1.4rem }
.colophon > .link { color: var(--faint-chalk); font-size: .9rem }

.room dialog { background: #2b201b; color: var(--chalk) }
.small-print { width: 42rem }
.small-print h2 { outline: none }
.small-print b { color: var(--candle) }

.tabletop {
  display: grid;
  grid-template: "aside work ledger" / minmax(230px, 280px) minmax(0, 690px) minmax(230px, 270px);
  align-items: start;
  justify-content: center;
  gap: 1.6rem;
  padding: 1rem 1.4rem;
}

.work {
  grid-area: work;
  display: grid;
  gap: .6rem;
  container-type: inline-size;
  text-align: center;
}

.work > .caption { color: var(--faint-chalk); outline: none }
.buttons { display: flex; flex-wrap: wrap; justify-content: center; gap: .7rem }
.buttons .primary { padding-inline: 1.5rem; font-weight: 700 }
.aside { color: var(--faint-chalk); font-size: .92rem; line-height: 1.3 }

/* What the player has written on the back of a bill. */
.pencilled {
  padding: .6rem .8rem;
  background: #d9ccae;
  color: #45433f;
  font-family: "Segoe Print", "Bradley Hand", var(--font-sans);
  font-size: .98rem;
  font-style: italic;
  line-height: 1.25;
  rotate: 1.2deg;
  clip-path: polygon(0 0, 100% 0, 100% calc(100% - 14px), calc(100% - 14px) 100%, 0 100%);
}

@media (max-width: 1060px) {
  .tabletop { grid-template: "work work" "aside ledger" / minmax(0, 335px) minmax(0, 335px) }
}

@media (max-width: 560px) {
  .tabletop { grid-template: "work" "aside" "ledger" / minmax(0, 1fr); padding-inline: min(.7rem, 11.2px) }
}

/* Each meaning has a color, which its swan wears on the wing. */
.as-apology { --tint: #a9c7e0 }
.as-promise { --tint: #ecc96f }
.as-payment { --tint: #a8cf9f }
.as-plea { --tint: #c4b2e0 }
.as-invitation { --tint: #f2ac7c }
.as-endearment { --tint: #f0a3b5 }
.as-insult { --tint: #e2766a }

/* Each kind of bill has its own paper, and its own ink for the letterhead. */
.on-ordinary { --shaded-paper: #ecd9a9; --letterhead: var(--red-ink) }
.on-threat { --paper: #e6c98d; --shaded-paper: #dab566; --letterhead: #7f1d17 }
.on-courtesy { --paper: #dcebd8; --shaded-paper: #c3dcbd; --letterhead: var(--green-ink) }
.on-private_note { --paper: #f8dfe6; --shaded-paper: #efc5d2; --letterhead: #66337f }

.caption {
  margin: 0;
  font-size: .76rem;
  font-weight: 600;
  letter-spacing: .14em;
  text-transform: uppercase;
}

/* How far a row or a column is pleated, from 0 to 1. Registering these lets them be animated. */
@property --down { syntax: "<number>"; inherits: true; initial-value: 0 }
@property --across { syntax: "<number>"; inherits: true; initial-value: 0 }

@keyframes arrive {
  from { opacity: 0; translate: 0 14px }
}

@media (prefers-reduced-motion: reduce) {
  *, ::before, ::after { animation: none !important; transition: none !important }
}
