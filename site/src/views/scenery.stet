// The still parts of the picture. Their colors depend on the sky, and are set in style.css.

pub view Backdrop() {
  <svg
    class="backdrop"
    viewBox="0 0 1600 340"
    preserveAspectRatio="xMidYMax slice"
    aria-hidden="true"
  >
    <g class="stars">
      for n in 1..=70 {
        <circle cx={n * n * 137 % 1600} cy={n * 67 % 190} r={0.6 + F64(n % 3) * 0.4}/>
      }
    </g>
    <g class="sun">
      <circle r="130" opacity="0.1"/>
      <circle r="86" opacity="0.16"/>
      <circle r="50"/>
    </g>
    <path class="clouds" d="M330 112h170m-110 15h190M1010 86h150m-70 15h170M690 205h90m60 22h110"/>
    <path
      class="far"
      d="M0 250l120-8 24-36h130l18 34 150 22 120-6 26-18 6-34h52l6 32 44 26 160 8 70-12 22-20 4-40h14l3 26h8l3-18h30l8 36 50 20 180-10 20-40h150l24 36 152 8v90H0z"
    />
    <path
      class="middle"
      d="M0 150h190l14 12 8 56 60 26 60 6 26-22 8-70 10-8h46l10 10 4 44h8l4-34h12l8 66 70 38 150 26 112 10 130-12 150-28 56-34 8-66 12-10h74l12 12 8 60 60 22 60-30 10-80 16-12h214v208H0z"
    />
    <path
      class="strata"
      d="M0 176h206M0 200h209M364 176h70M361 200h74M1142 188h102M1139 212h108M1377 166h223M1374 192h226M0 256h504M1104 256h496"
    />
    <path class="river" d="M797 309c-40 8 30 9-4 15s-60 8-62 16h96c-30-7 26-10 6-18s-48-6-29-13z"/>
    <path
      class="near"
      d="M0 250l300 22 110 8 40 22 130 10 110 28H0zM1600 246l-290 24-130 12-36 20-130 12-120 26h706z"
    />
    <Saguaro x={430} y={296} size={0.42}/>
    <Saguaro x={1105} y={310} size={0.34}/>
    <Saguaro x={1200} y={284} size={0.5}/>
  </svg>
}

pub view Saguaro(x: Int, y: Int, size: F64) {
  <path
    class="saguaro"
    transform="translate({x} {y}) scale({size})"
    d="M0 0v-92M0-34h-10q-12 0-12-12v-20M0-46h10q12 0 12-12v-18"
  />
}

// Rings of sound, which spread to the right from the origin.
pub view Ripples() {
  <g class="ripples">
    for _ in 0..3 { <path d="M52-30a60 60 0 0 1 0 60"/> }
  </g>
}

pub view Cowhand(is_singing: Bool) {
  <svg class="cowhand" viewBox="0 0 320 280" aria-hidden="true">
    <Saguaro x={50} y={216} size={1.15}/>
    <g transform="translate(170 214)">
      <path class="legs" d="M-9-52q-9 24-5 48h7M7-52q9 22 6 48h9"/>
      <path class="shirt" d="M-16-50l-2-38q16-14 34 0l-2 38z"/>
      <path class="arms" d="M-13-86l-19 18 17 14M11-86l22 2-8-18"/>
      if is_singing { <g transform="translate(16 -106) rotate(-12)"><Ripples/></g> }
      <g class="head" class.singing={is_singing}>
        <circle class="skin" cy="-107" r="12"/>
        <circle class="ground" cx="6" cy="-109" r="1.4"/>
        <ellipse class="ground" cx="8" cy="-102" rx="2.2" ry="2.6"/>
        <path
          class="hat"
          d="M-28-123q6 7 15 5l2-17q6-3 11 1 5-4 11-1l2 17q9 2 15-5-2 12-28 11-26 1-28-11z"
        />
      </g>
      <circle class="skin" cx="23" cy="-105" r="5"/>
      <path class="bandanna" d="M-11-98l-13-4 4 7-5 6 14-4 14 12 9-16q-12 4-23-1z"/>
    </g>
    <path class="ground" d="M-2000 200L20 208l100 5h112l14 8-12 18 22 14 16 18 48 12H-2000z"/>
  </svg>
}
