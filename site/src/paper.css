.paper {
  --margin: 44px;
  --edge: 34px;
  --pleat: 20px;
  --notch: 10px;
  --panel-width: min(600px / var(--columns), (100cqw - var(--margin) - var(--edge)) / var(--columns));
  width: max-content;
  color: var(--ink);
  font-size: clamp(.84rem, 2.9cqw, 1.2rem);
  filter: drop-shadow(0 10px 14px #0009);
  user-select: none;
  -webkit-user-select: none;
  animation: arrive .5s ease-out;
}

.strip {
  --row-shade: linear-gradient(
    rgb(70 45 15 / calc(var(--down) * .2)), rgb(70 45 15 / calc(var(--down) * .55)) 50%,
    rgb(140 110 60 / calc(var(--down) * .25)) 50%, rgb(255 255 255 / calc(var(--down) * .6)));
  display: flex;
  height: calc(var(--row-height) + (var(--pleat) - var(--row-height)) * var(--down));
  transition: --down .35s ease-out;
}

/* The pieces overlap by a pixel, or the desk would show through the seams. */
.margin, .edge, .panel {
  flex: none;
  margin: 0 -1px -1px 0;
  background: var(--row-shade), var(--paper);
}

/* The paper's outline dips at each pleat, as if it were seen from a little to one side. */
.margin {
  width: var(--margin);
  clip-path: polygon(0 0, 100% 0, 100% 100%, 0 100%, calc(var(--notch) * var(--down)) 50%);
}

.edge {
  --flat: calc(100% - var(--notch));
  width: var(--edge);
  clip-path: polygon(0 0, var(--flat) 0, calc(var(--flat) + var(--notch) * var(--down)) 50%, var(--flat) 100%, 0 100%);
}

.panel {
  position: relative;
  width: calc(var(--panel-width) + (var(--pleat) - var(--panel-width)) * var(--across));
  overflow: hidden;
  background: linear-gradient(90deg,
    rgb(70 45 15 / calc(var(--across) * .2)), rgb(70 45 15 / calc(var(--across) * .55)) 50%,
    rgb(140 110 60 / calc(var(--across) * .25)) 50%, rgb(255 255 255 / calc(var(--across) * .6))),
    var(--row-shade), var(--paper);
  transition: --across .35s ease-out;
}

.head { height: calc(var(--panel-width) * var(--columns) * .14) }
.head .panel { clip-path: polygon(0 0, 50% calc(var(--notch) * var(--across)), 100% 0, 100% 100%, 0 100%) }
.head svg { display: block; width: 100%; height: 100%; text-anchor: middle; opacity: calc(1 - var(--across)) }
.head path { stroke: var(--letterhead) }
.firm { fill: var(--faint-ink); font-size: 13px; letter-spacing: 4px }
.title { fill: var(--letterhead); font-size: 31px; font-weight: 700; letter-spacing: 4px }

/* The kinds differ by more than color. A threat has a banner, and he writes a note by hand. */
.banner { fill: var(--letterhead) }
.on-threat .title { fill: var(--paper) }
.on-courtesy .head path { stroke-width: 3; stroke-dasharray: 3 6 }
.on-private_note .title { font-weight: 400 }
.on-private_note .head path { display: none }
.on-private_note :is(.title, .phrase) { color: #43205a; font-style: italic }

.tabs { height: 38px }

.foot { --hem: calc(100% - var(--notch)); height: 30px }
.foot .margin { clip-path: inset(0 0 var(--notch) 0) }
.foot .edge { clip-path: inset(0 var(--notch) var(--notch) 0) }
.foot .panel {
  clip-path: polygon(0 0, 100% 0, 100% var(--hem), 50% calc(var(--hem) + var(--notch) * var(--across)), 0 var(--hem));
}

/* A finger that moves up or down scrolls the page, since the bill fills most of a phone. */
.phrase { outline: 1px dashed #8a704033; outline-offset: -1px; cursor: grab; touch-action: pan-y pinch-zoom }
.phrase.pleated { outline: none; cursor: pointer }
.held .phrase { cursor: grabbing }
.held .strip, .held .panel { transition: none }
.phrase.aimed:not(.pleated) { --paper: var(--shaded-paper) }

/* With large text, a phrase grows until its widest word fills the panel. It's never held below the
   size that the paper has with the usual 16px to the rem. */
.phrase span {
  --usual-size: clamp(.84 * 16px, 2.9cqw, 1.2 * 16px);
  font-size: min(1em, max(var(--usual-size), (var(--panel-width) - 2px) / var(--widest-word)));
  position: absolute;
  top: 50%;
  left: 50%;
  width: calc(var(--panel-width) - 8px);
  line-height: 1.05;
  text-align: center;
  translate: -50% -50%;
  scale: calc(1 - var(--across)) calc(1 - var(--down));
}

.ringed::after {
  content: "";
  position: absolute;
  inset: -8px -2px;
  border: 1.5px solid #45433faa;
  border-radius: 48% 42% 50% 40% / 55% 45% 55% 48%;
  rotate: -1.5deg;
}

.phrase.pleated span { visibility: hidden; transition: visibility 0s .35s }

.tab {
  display: grid;
  place-content: center;
  width: 100%;
  height: 100%;
  min-height: 0;
  padding: 0;
  border-radius: 0;
  color: var(--red-ink);
  font-size: 1.05rem;
  cursor: pointer;
}

.tab:hover { background: #9c2f2718 }
.tab:focus-visible { outline: 2px solid var(--blue-ink); outline-offset: -3px }
.tab[aria-pressed=true] { color: var(--ink); font-size: .75rem }

@media (max-width: 560px) {
  .paper { --margin: 34px; --edge: 14px; --notch: 7px; --pleat: 24px }
  .foot { height: 20px }
}
