// The jackalope and its boulder. With each right prediction, a little more of it shows.
import ./scenery { Ripples, Saguaro }

table description(trust: Int) -> Str {
  0    => "The tips of two antlers, behind a boulder"
  1    => "Antlers and long ears, behind a boulder"
  2    => "A jackalope peeking over a boulder"
  else => "A jackalope, out in the open"
}

pub view Hideout(trust: Int, is_singing: Bool) {
  <svg
    class="hideout trust-{trust}"
    viewBox="0 0 320 280"
    role="img"
    aria-label={description(trust)}
  >
    <Saguaro x={296} y={214} size={0.8}/>
    <g class="place"><Jackalope is_singing={is_singing}/></g>
    if is_singing { <g class="voice"><Ripples/></g> }
    <path class="boulder" d="M112 220l6-46 16-24 40-5 58 2 26 12 14 32 2 29z"/>
    <path class="boulder-face" d="M118 174l16-24 40-5 58 2-50 12-34 8-18 34z"/>
    <path class="ground" d="M2320 200L300 210l-120 4H34l-14 8 14 16-16 16-12 18-46 11v60h2360z"/>
  </svg>
}

// It's drawn with its feet at the origin. Its two sides are mirror images.
view Jackalope(is_singing: Bool) {
  <g class="jackalope" class.singing={is_singing}>
    <circle class="cream" cx="35" cy="-16" r="11"/>
    <path class="fur" d="M-30-6q-10-34 12-68h36q22 34 12 68z"/>
    <ellipse class="cream" cy="-34" rx="16" ry="27"/>
    <Side/>
    <g transform="scale(-1 1)"><Side/></g>
    <path class="fur" d="M0-112q20 0 24 22 9 22-24 25-33-3-24-25 4-22 24-22z"/>
    <ellipse class="cream" cy="-76" rx="14" ry="10"/>
    <g class="eyes">
      for x in [-11, 11] {
        <ellipse class="dark" cx={x} cy="-92" rx="3.8" ry="4.8"/>
        <circle class="cream" cx={x - 1} cy="-94" r="1.4"/>
      }
    </g>
    if is_singing { <ellipse class="dark" cy="-71" rx="4" ry="5"/> }
    <path class="pink" d="M-4.5-85h9L0-79z"/>
    <path
      class="whiskers"
      d="M0-80q-1 7-7 4M0-80q1 7 7 4M15-80l19-3M15-76l18 3M-15-80l-19-3M-15-76l-18 3"
    />
  </g>
}

view Side() {
  <path class="antler" d="M7-108q12-22 9-58M13-126q14-6 19-24M16-144q-9-5-10-15M27-138l12-3"/>
  <g transform="translate(15 -102) rotate(58)">
    <ellipse class="fur" cy="-24" rx="10" ry="28"/>
    <ellipse class="pink" cy="-26" rx="4.5" ry="19"/>
  </g>
  <ellipse class="haunch" cx="25" cy="-20" rx="12" ry="18"/>
  <ellipse class="cream" cx="23" cy="-4" rx="16" ry="5.5"/>
  <path class="paw" d="M18-56q0 12-9 16"/>
}
