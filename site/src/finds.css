.caption { color: var(--candle) }
.finds { margin: 0; padding: 0; list-style: none; outline: none }

li {
  display: grid;
  grid-template-columns: 1.3rem 1fr auto;
  align-items: center;
  margin: 0;
  padding: .25rem 0;
  border-bottom: 1px solid #efe4cd1f;
}

li::before { content: ""; width: .6rem; height: .6rem; margin-left: 2px; border: 1px solid var(--tint); rotate: 45deg }
li.found::before { background: var(--tint) }

.link { color: var(--faint-chalk); font-size: .9rem }
.sentence, .clue { grid-column: 2 / -1; font-size: .95rem; font-style: italic; line-height: 1.2; text-align: left }
.sentence { color: var(--tint); cursor: pointer }
.sentence:hover { text-decoration: underline }
.clue { color: var(--faint-chalk) }
