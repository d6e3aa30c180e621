.ledger {
  grid-area: ledger;
  display: grid;
  gap: .6rem;
  margin-top: 1.8rem;
  padding: 1rem 1rem 1rem 1.1rem;
  border-left: 9px solid #2f4a3c;
  background: #e3e4cd;
  color: var(--ink);
  line-height: 1.25;
  box-shadow: var(--lift);
}

.caption { color: var(--green-ink) }
h3.caption { padding-top: .7rem; border-top: 3px double #27603c66 }

dl { display: block; margin: 0 }
dl > div { display: flex; align-items: center; justify-content: space-between; height: 2.2rem; border-bottom: 1px solid #27603c33 }
dt, dd { margin: 0; color: inherit; font-size: 1rem }
.debt, .vouched { font-size: 1.4rem; font-weight: 700 }
.debt { color: var(--red-ink) }
.vouched { color: var(--blue-ink) }

svg { display: block; width: 120px; color: var(--blue-ink); fill: none; stroke: currentColor; stroke-width: .7 }
.fond svg { color: #b23a5b }
.earned { fill: currentColor }

.stamp {
  justify-self: center;
  margin: .3rem;
  padding: .15rem .8rem;
  border: 4px double;
  color: var(--red-ink);
  font-weight: 700;
  letter-spacing: .2em;
  text-transform: uppercase;
  rotate: -5deg;
}

.outlook { font-style: italic }
.nothing, small { color: var(--faint-ink); font-size: .9rem }
.promises { display: grid; gap: .5rem; margin: 0; padding: 0; list-style: none }
small { display: block }
