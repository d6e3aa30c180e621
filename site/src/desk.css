.kind {
  margin-left: .3rem;
  padding: .1rem .4rem;
  background: var(--paper);
  color: var(--letterhead);
  letter-spacing: .06em;
  white-space: nowrap;
}

/* These two keep their heights, so that the buttons below don't move as the sheet is folded. */
.blotter {
  --row-height: 44px;
  display: grid;
  place-content: center;
  height: calc(var(--rows) * var(--row-height) + 70px + min(84px, 13cqw));
}

.reading { display: grid; align-content: center; gap: .2rem; min-height: 4.2rem }

.message { color: var(--faint-chalk); font-size: .98rem; font-style: italic; line-height: 1.2 }
.message::first-letter { text-transform: uppercase }
.message.understood { color: var(--candle); font-size: 1.65rem }

@media (max-width: 560px) {
  .reading { min-height: 8.4rem }
}

.advice { font-size: .98rem; line-height: 1.25; text-wrap: balance }

.notes { grid-area: aside; display: grid; gap: 1.1rem }
.notes section { display: grid; gap: .45rem }
.notes .caption { color: var(--candle) }
