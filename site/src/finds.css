.caption { color: var(--candle) }
.finds { margin: 0; padding: 0; list-style: none; outline: none }

li { display: grid; margin: 0; padding: .25rem 0; border-bottom: 1px solid #efe4cd1f }
.offer { display: grid; grid-template-columns: 1.3rem 1fr auto; align-items: center }

.offer::before { content: ""; width: .6rem; height: .6rem; margin-left: 2px; border: 1px solid var(--tint); rotate: 45deg }
.found .offer::before { background: var(--tint) }

.link { color: var(--faint-chalk); font-size: .9rem }
.sentence, .clue { padding-left: 1.3rem; font-size: .95rem; font-style: italic; line-height: 1.2; text-align: left }
.sentence { color: var(--tint); cursor: pointer }
.sentence:hover { text-decoration: underline }
.clue { color: var(--faint-chalk) }

/* On a phone the meanings share two lines, so that they fit under the bill. The clue and the
   sentences come after them, and so never move a Hint from under a finger. */
@media (max-width: 560px) {
  .caption { position: absolute; width: 1px; height: 1px; overflow: hidden; clip-path: inset(50%) }
  .finds { display: flex; flex-wrap: wrap; justify-content: center; gap: 0 .7rem }
  li { display: contents }
  .offer { grid-template-columns: auto auto auto; gap: .3rem; font-size: .85rem }
  .link { min-height: 30px; font-size: inherit }
  .sentence, .clue { width: 100%; padding: .1rem 0; font-size: .88rem; text-align: center }
  .clue { order: 1 }
  .sentence { order: 2; justify-content: center; min-height: 30px }
}
