// The town behind the river, with the player's garret on one bank and the firm on the other.

const house_width = 46

pub view Town() {
  <svg class="town" viewBox="0 0 2400 120" preserveAspectRatio="xMidYMax slice" aria-hidden="true">
    // Multiplying by primes scatters the stars and the roofs, the same way on every visit.
    for i in 0..70 {
      <circle class="star" cx={i * 331 % 2400} cy={i * i * 17 % 70} r={0.5 + F64(i % 3) * 0.25}/>
    }
    <circle class="halo" cx="1560" cy="46" r="34"/>
    <circle class="moon" cx="1560" cy="46" r="20"/>
    <path
      class="far"
      d="M 850 120 V 70 l 9 -44 l 9 44 V 120 M 1440 120 V 82 a 24 26 0 0 1 22 -26 l 2 -16 l 2 16 a 24 26 0 0 1 22 26 V 120"
    />
    for i in 0..53 {
      <House x={i * house_width} eaves={92 + i * i * 7 % 17} is_lit={i % 3 == 0}/>
    }
  </svg>
}

view House(x: Int, eaves: Int, is_lit: Bool) {
  <path class="far" d="M {x} 120 V {eaves} l 14 -9 h 10 v -7 h 5 v 7 h 4 l 14 9 V 120"/>
  if is_lit {
    <rect class="window dim" x={x + 14} y={eaves + 3} width="4" height="6"/>
  }
}

pub view Garret() {
  <svg class="garret" viewBox="0 0 150 130" aria-hidden="true">
    <path
      class="near"
      d="M 0 130 V 62 l 22 -14 l 20 12 l -3 -14 L 72 8 l 14 16 V 10 h 9 v 24 l 12 14 h -6 l -2 36 l 22 8 v 26 h 29 v 12"
    />
    <path
      class="window"
      d="M 64 34 h 7 v 8 h -7 m 9 -8 h 7 v 8 h -7 m -9 2 h 7 v 9 h -7 m 9 -9 h 7 v 9 h -7"
    />
    <path
      class="far"
      d="M 54 70 h 11 v 15 h -11 m 24 -15 h 11 v 15 h -11 m -24 12 h 11 v 15 h -11 M 14 76 h 11 v 15 h -11"
    />
  </svg>
}

pub view CountingHouse() {
  <svg class="counting-house" viewBox="0 0 170 130" aria-hidden="true">
    <path class="near" d="M 0 130 v -10 h 14 v -7 h 14 V 46 h -8 L 95 10 l 75 36 V 130"/>
    <text x="95" y="41">"G & W"</text>
    for i in 0..5 {
      <path class="far" d="M {42 + i * 24} 76 v -16 a 6 6 0 0 1 12 0 v 16"/>
      <rect
        class={if i == 0 { "window" } else { "far" }}
        x={42 + i * 24}
        y="88"
        width="12"
        height="20"
      />
    }
  </svg>
}
