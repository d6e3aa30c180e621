.river {
  overflow: hidden;
  border-bottom: 7px solid #120d0b;
  box-shadow: 0 1px #6b4a3055;
}

.sky {
  position: relative;
  height: 112px;
  padding-top: 10px;
  background: linear-gradient(var(--zenith), var(--horizon));
  text-align: center;
}

.sky h1, .sky p { position: relative; text-shadow: 0 1px 8px var(--zenith) }
.sky h1 { margin: 0; font-size: clamp(1.7rem, 5vw, 2.2rem); font-weight: 400; letter-spacing: .03em; line-height: 1.15 }
.sky p { font-size: clamp(.8rem, 3.6vw, 1rem); font-style: italic }

.flock {
  display: grid;
  grid-template-columns: repeat(10, minmax(0, 124px));
  justify-content: center;
  margin: 0;
  padding: 0 1rem 22px;
  background:
    radial-gradient(40px 1px, #ffffff26, #0000) 0 0 / 170px 23px,
    radial-gradient(60px 1px, #ffffff1c, #0000) 60px 9px / 263px 31px,
    linear-gradient(var(--shallows), var(--deeps));
  list-style: none;
}

.flock li { position: relative; height: 54px; margin: 0 }
.flock li:nth-child(even) { top: 11px }

.unsent { position: absolute; bottom: 6px; left: 30%; width: 38%; opacity: .13 }

.pair { position: absolute; inset: 0; width: 100%; padding: 0; background: none; cursor: pointer; transition: scale .2s }
.pair:hover { scale: 1.1 }

.mine, .his { position: absolute }
.mine { bottom: 0; left: 2%; width: 56%; animation: swim-out 2.2s ease-out backwards }

.his {
  --paper: #b9cde0;
  --tint: #8aa6c6;
  right: 6%;
  bottom: 12px;
  width: 37%;
  scale: -1 1;
  animation: swim-back 2.6s .4s ease-out backwards;
}

.bobbing {
  display: block;
  transform-origin: bottom;
  animation: bob 2.8s calc(var(--place) * -.9s) ease-in-out infinite alternate;
}

.reflection {
  position: absolute;
  top: 0;
  left: 0;
  width: 100%;
  opacity: .16;
  scale: 1 -.45;
  transform-origin: bottom;
}

@keyframes swim-out { from { translate: calc(-12vw - var(--place) * 10vw) } }
@keyframes swim-back { from { translate: calc(100vw - var(--place) * 9vw) } }
@keyframes bob { from { rotate: -2.5deg } to { rotate: 2.5deg } }

.rereading { width: min(58rem, 100vw - 1rem); max-width: none }
.spread { display: grid; grid-template: "aside work" / 260px minmax(0, 1fr); align-items: start; gap: 1.5rem; outline: none }

@media (max-width: 760px) {
  .flock { grid-template-columns: repeat(5, minmax(0, 90px)); padding: 0 .4rem 14px }
  .flock li { height: 38px }
  .flock li:nth-child(even) { top: 4px }
  .spread { grid-template: "aside" "work" / minmax(0, 1fr) }
}
