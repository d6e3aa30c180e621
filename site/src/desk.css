.work {
  grid-area: work;
  display: grid;
  gap: .6rem;
  container-type: inline-size;
  text-align: center;
}

.caption { color: var(--faint-chalk); outline: none }

/* This keeps the flat sheet's height, so that the buttons below don't move as it's folded. */
.blotter {
  --row-height: 46px;
  display: grid;
  place-content: center;
  height: calc(var(--rows) * var(--row-height) + 70px + min(84px, 13cqw));
}
