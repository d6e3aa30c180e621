svg { position: absolute; bottom: 0 }
.town { left: 0; width: 100%; height: 120px; overflow: visible }
.garret, .counting-house { bottom: -6px; height: min(112px, 15vw) }
.garret { left: 0 }
.counting-house { right: 0 }

.star, .moon { fill: #fdf3d7 }
.halo { fill: #fdf3d71a }
.far { fill: var(--distance) }
.near { fill: #10111d }
.window { fill: var(--candle); filter: drop-shadow(0 0 4px var(--candle)) }
.dim { opacity: .5; filter: none }
text { fill: #b8965a; font-size: 12px; letter-spacing: 1px; text-anchor: middle }
