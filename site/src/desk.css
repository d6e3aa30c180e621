.kind {
  margin-left: .3rem;
  padding: .1rem .4rem;
  background: var(--paper);
  color: var(--letterhead);
  letter-spacing: .06em;
  white-space: nowrap;
}

/* These two keep their heights, so that the buttons below don't move as the sheet is folded. */
.blotter {
  --row-height: max(44px, 2.75rem);
  display: grid;
  place-content: center;
  height: calc(var(--rows) * var(--row-height) + 70px + min(84px, 13cqw));
}

.reading { display: grid; align-content: center; gap: .2rem; min-height: 4.7rem }

.message { color: var(--faint-chalk); font-size: .98rem; font-style: italic; line-height: 1.2 }
.message::first-letter { text-transform: uppercase }
.message.understood { color: var(--candle); font-size: 1.65rem }

.advice { font-size: .98rem; line-height: 1.25; text-wrap: balance }

.notes { grid-area: aside; display: grid; gap: 1.1rem }
.notes section { display: grid; gap: .45rem }
.notes .caption { color: var(--candle) }

/* A phone has room for the bill, its pleat count, the forecast and the hints all at once. */
@media (max-width: 560px) {
  .work { gap: .25rem }
  .work > .caption { font-size: .7rem; letter-spacing: .06em }
  .blotter { height: calc(var(--rows) * var(--row-height) + 58px + 13cqw) }
  .pleat-count { font-size: .85rem }
  .reading { min-height: 6.6rem }
  .message { font-size: .85rem }
  .message.understood { font-size: 1.2rem }
  .advice { font-size: .88rem; line-height: 1.2 }
  .notes { margin-top: -1.3rem }
  .welcome { order: 1 }
}
