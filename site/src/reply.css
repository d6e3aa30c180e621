.sent {
  grid-area: aside;
  display: grid;
  gap: .55rem;
  text-align: center;
}

.sent .caption { color: var(--tint) }
.folded { width: 150px; margin-inline: auto; filter: drop-shadow(0 8px 8px #0008) }
.sent-words { font-size: 1.3rem; font-style: italic; line-height: 1.2 }
.sent-words::first-letter { text-transform: uppercase }

.creased {
  display: grid;
  grid-template-columns: repeat(var(--columns), 1fr);
  padding: 6px;
  background: var(--paper);
  color: var(--faint-ink);
  font-size: .7rem;
  line-height: 1.05;
  rotate: -1.5deg;
  box-shadow: var(--lift);
}

.creased > * { display: grid; place-content: center; padding: 4px 2px }
.creased .caption { grid-column: 1 / -1; color: var(--letterhead) }
.creased span { background: linear-gradient(var(--angle, 180deg), #0000, #462d0f2a 50%, #fff6 50%, #0000) }
.creased .sideways { --angle: 90deg }
.creased mark { border-radius: 0; background: var(--tint); color: var(--ink); font-weight: 700 }

.reply {
  display: grid;
  gap: .8rem;
  padding: 1.5rem clamp(1rem, 4%, 2rem);
  background: linear-gradient(#0000 49.8%, #20335414 50%, #0000 62%), var(--blue-paper);
  color: var(--blue-ink);
  font-size: 1.1rem;
  line-height: 1.4;
  text-align: left;
  box-shadow: var(--lift);
  animation: arrive .6s ease-out;
}

.reply .caption { padding-bottom: .6rem; border-bottom: 3px double #20335455; text-align: center }

.paragraph { display: grid; grid-template-columns: 1fr 6.2rem; gap: .3rem 1rem }

.entries {
  margin: 0;
  padding: .15rem 0 0 .7rem;
  border-left: 1px solid #9c2f2766;
  color: var(--red-ink);
  font-size: .88rem;
  font-weight: 600;
  list-style: none;
  white-space: nowrap;
}

.entries li { margin: 0 }
.gain { color: var(--green-ink) }
.farewell { text-align: right }
.signature { display: block; font-size: 1.7rem; font-style: italic }

@media (max-width: 560px) {
  .paragraph { grid-template-columns: 1fr }
  .entries { display: flex; flex-wrap: wrap; gap: 0 .9rem }
}
