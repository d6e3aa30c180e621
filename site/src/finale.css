.finale {
  display: grid;
  gap: .8rem;
  padding-bottom: 1.6rem;
  border: 9px solid var(--paper);
  background: var(--paper);
  color: var(--ink);
  font-size: 1.1rem;
  line-height: 1.4;
  box-shadow: var(--lift);
  animation: arrive 1s ease-out;
}

.finale h2 { margin: 0; color: var(--red-ink); font-size: min(2rem, max(32px, 9cqw)); letter-spacing: .14em; text-transform: uppercase; outline: none }
.finale p { padding-inline: 5%; text-wrap: balance }

.tableau {
  position: relative;
  display: flex;
  align-items: end;
  justify-content: center;
  height: 180px;
  padding-bottom: 28px;
  overflow: hidden;
  background:
    radial-gradient(circle at 50% 62%, #fdf3d755 78px, #0000 79px),
    linear-gradient(var(--zenith), var(--horizon));
}

/* The water is drawn over the swans, so that one can sink into it. */
.tableau::after {
  content: "";
  position: absolute;
  inset: auto 0 0;
  height: 34px;
  background: linear-gradient(var(--shallows), var(--deeps));
  opacity: .88;
}

.tableau span { width: 145px }
.his { --paper: #b9cde0; --tint: #8aa6c6; margin-left: -4px; scale: -1 1 }
.romance .yours { --tint: #f0a3b5 }
.forgiveness .yours { --paper: #fff; translate: 0 -22px; rotate: -12deg; animation: leave-the-surface 4s ease-in-out }
.ruin .yours { --paper: #b9b6ab; translate: 0 26px; rotate: -28deg; animation: leave-the-surface 6s ease-in-out }

@keyframes leave-the-surface { from { translate: 0 0; rotate: 0deg } }

.collected { grid-area: aside }
.collected .caption { color: var(--candle) }
.collected ol { margin: .7rem 0 0; padding-left: 1.5rem }
.collected li { margin-bottom: .55rem; color: var(--tint); font-size: 1.05rem; font-style: italic; line-height: 1.2 }
.collected cite { display: block; color: var(--faint-chalk); font-size: .8rem; font-style: normal }
.collected li::marker { color: var(--faint-chalk); font-size: .8rem }
